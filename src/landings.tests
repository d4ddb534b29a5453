// These tests read the gardens on the finished card, to see how much of each place shows.
import random { Rng }
import ./crossings
import ./family
import ./family_file
import ./fixtures
import ./guesses
import ./marks { Mark, unmoved }
import ./overlay
import ./samples { Intruder, Sample, is_dot, share_showing }
import ./scenery
import ./search
import ./space
import ./svg
import ./view { project }

test "each place that holds a lost thing shows on the first twelve cards" {
  set_time_limit(120s)
  expect_places_show(Sample(u64(each(0..12))))
}

test "each place that holds a lost thing shows for a family from a file" (seed: u64) {
  set_time_limit(120s)
  expect_places_show(Sample(seed, samples.any_family(seed)))
}

test "a seed whose first map hides a place keeps its family, and gets one that shows it" {
  set_time_limit(120s)
  sample = Sample(each(104590, 631, 1410, 2466))
  var rng = random.new(sample.seed)
  expect sample.made.family == family.imagine(edit rng)
  expect_places_show(sample)
}

test "the rain barrel that Ben's mitten is known to be in shows on card 8932" {
  set_time_limit(120s)
  sample = Sample(8932, family_file.read(samples.ada_and_ben))
  expect Set.of(sample.made.finds.map(find => (find.loss.belonging, find.place.kind)))
    == Set.of([(:sandal, :flowers), (:watch, :shed), (:mitten, :barrel)])
  expect_places_show(sample)
}

fn expect_places_show(sample: Sample) {
  shares = shares_of_places(sample.made.finds, sample.gardens(), sample.over_map())
  expect shares.filter(share => share <= 0.45) == []
}

// How much of its place shows, for each lost thing that isn't in a gutter.
fn shares_of_places(finds: [Find], gardens: [Mark], over_map: [Mark]) -> List<F64> {
  finds.filter(find => find.place.kind is not :gutter).map(find => {
    drawing = unmoved(fixtures.draw(find.place), gardens)
    painted = gardens.find(drawing[0]) else panic("it was found")
    printed = over_map.filter(mark => {
      not is_dot(mark) and mark.title != "Hailstone" and mark.title != find.loss.belonging.label
    })

    // What's printed has a wide white edge, which hides things too.
    edges = printed.filter(mark => mark.stroke == svg.white)
    share_showing(drawing, gardens[painted + drawing.size..] + printed, edges)
  })
}

// Few seeds hide a place, so this moves things in front of each, and moves each to the frame.
test "whatever hides a place, the map is refused if 45% or less shows, and kept if 60% does" (
  seed: u64,
) {
  set_time_limit(120s)
  made = search.plan_for(seed)
  var rng = random.new(seed)
  for index, find in made.finds {
    for intruder in Intruder.all {
      away = rng.between(20, if intruder is :tree { 400 } else { 150 })
      spot = find.place.block.center().plus(away + rng.between(-100, 100), 2 * away)
      if samples.intrude(edit rng, made, intruder, spot) is some(crowded) {
        expect_fair_verdict(crowded)
      }
    }

    if move_to_frame(edit rng, made, index) is some(moved) { expect_fair_verdict(moved) }
  }
}

// Returns none if something already stands there.
fn move_to_frame(edit rng: Rng, take made: Plan, index: Int) -> Plan? {
  find = made.finds[index]
  block = find.place.block
  room = project(block.center()).x - view.corner.x
  by = (room / 0.4).to_int_clamped(0, 5000) + rng.between(-40, 40)
  moved = space.Block { ..block, left: block.left - by, right: block.right - by }
  standing = made.garden.fixtures.map(fixture => fixture.block) + [made.garden.tree.block()]
  if standing.any(other => other.overlaps(moved)) { return none }

  position = made.garden.fixtures.find(find.place) else panic("a place is in its garden")
  made.garden.fixtures[position].block = moved
  made.finds[index].place.block = moved
  made
}

fn expect_fair_verdict(made: Plan) {
  if not crossings.can_follow_arcs(made) or not guesses.could_be_labeled(made) { return }

  gardens = marks.read_parts([scenery.draw(made.garden, made.finds)])
  shares = shares_of_places(made.finds, gardens, marks.read_parts([overlay.draw(made)]))
  least = shares.min() else 1.0
  if search.is_readable(made) { expect least > 0.45 } else { expect least < 0.6 }
}
