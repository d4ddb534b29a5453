// These tests read the gardens on the finished card, to see how much of the furniture shows.
import random
import ./family
import ./fixtures
import ./marks { Mark, copies_of, is_among, only }
import ./samples { Sample, is_dot, share_showing }
import ./scenery

test "no scrap of furniture is drawn on the first twelve cards" {
  set_time_limit(120s)
  expect_no_scraps_on(Sample(u64(each(0..12))))
}

test "no scrap of furniture is drawn for a family from a file" (seed: u64) {
  set_time_limit(120s)
  expect_no_scraps_on(Sample(seed, samples.any_family(seed)))
}

test "there's no sliver of birdbath at the frame, and no corner of tulips behind the shed" {
  set_time_limit(120s)
  (seed, kind) = each((42, garden.Kind.birdbath), (4963, garden.Kind.flowers))
  sample = Sample(u64(seed))
  scrap = only(sample.made.garden.fixtures.filter(fixture => fixture.kind == kind))
  expect copies_of([fixtures.draw(scrap)], sample.gardens()).is_empty()
}

// This takes gardens as they come, without waiting for one that has good arcs. Seed 54610 is a
// known miss: its tulips show 44%, which the owner has ruled is about half.
test "furniture shows about half of itself or more, and only what wouldn't is left out" (
  seed: u64,
) {
  set_time_limit(120s)
  var rng = random.new(seed)
  owners = family.imagine(edit rng)
  for _ in 0..10 {
    yard = garden.imagine(edit rng, owners)
    expect_no_scraps(yard, [], marks.read_parts([scenery.draw(yard, [])]), [])
  }
}

fn expect_no_scraps_on(sample: Sample) {
  expect_no_scraps(sample.made.garden, sample.made.finds, sample.gardens(), sample.over_map())
}

fn expect_no_scraps(yard: Garden, finds: [Find], gardens: [Mark], over_map: [Mark]) {
  // The dots of an arc are too small to hide anything.
  var in_front = over_map.filter(mark => not is_dot(mark))
  for feature in yard.back_to_front().reversed() {
    drawing = marks.read_parts([
      match feature {
        :fixture(fixture) => fixtures.draw(fixture)
        :tree(tree) => fixtures.tree(tree)
      },
    ])
    is_drawn = is_among(drawing, gardens)
    if feature is :fixture(fixture) and may_be_left_out(fixture, finds) {
      share = share_showing(drawing, in_front)
      expect if is_drawn { share > 0.45 } else { share < 0.6 }
    } else {
      expect is_drawn
    }

    if is_drawn { in_front += drawing }
  }
}

fn may_be_left_out(fixture: Fixture, finds: [Find]) -> Bool {
  fixture.kind is not :house | :gutter | :fence | :hedge | :trampoline
    and not finds.any(find => find.place == fixture)
}
