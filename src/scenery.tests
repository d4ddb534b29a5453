// These tests read the gardens on the finished card, and hold them to the plan.
import random { Rng }
import ./crossings
import ./family
import ./family_file
import ./guesses
import ./marks { Mark, area_of, copies_of, only }
import ./overlay
import ./plan { Plan }
import ./samples { Intruder, Sample, is_dot, map_area }
import ./search
import ./view { project }

fn gardens_in(sample: Sample) -> List<Mark> {
  sample.marks.filter(mark => mark.window is some(window) and window.overlaps(map_area))
}

// Finds a drawing, which has to be just where its own points say.
fn unmoved(drawing: Html, gardens: [Mark]) -> List<Mark> {
  wanted = marks.read_parts([drawing])
  only(copies_of([drawing], gardens).filter(found => found[0].points == wanted[0].points))
}

fn is_among(drawing: [Mark], gardens: [Mark]) -> Bool {
  gardens.any(mark => mark.points == drawing[0].points)
}

test "the gardens are drawn as planned, under the arcs' ends and the exits" {
  set_time_limit(120s)
  expect_true_gardens(Sample(u64(each(0..12))))
}

test "the gardens are drawn as planned for a family from a file" (seed: u64) {
  set_time_limit(120s)
  expect_true_gardens(Sample(seed, samples.any_family(seed)))
}

fn expect_true_gardens(sample: Sample) {
  (made, gardens) = (sample.made, gardens_in(sample))
  expect_nearer_things_in_front(made.garden, gardens)
  expect_no_scraps(made.garden, made.finds, gardens, sample.over_map())
  expect_places_show(sample)
  for find in made.finds {
    expect area_of(unmoved(fixtures.draw(find.place), gardens)).distance(project(find.arc.to)) < 1.0
  }

  // The stopped arc ends on the leaves, and not deep among them or in the air.
  leaves = only(
    unmoved(fixtures.tree(made.garden.tree), gardens)
      .filter(mark => mark.fill == fixtures.dark_leaf)
  )
  stop = project(made.over_tree.position(made.stop()))
  expect -32.0 < leaves.center().distance(stop) - leaves.area.width() / 2.0 < 4.0

  arrows = gardens.filter(mark => mark.fill == exit_green)
  expect arrows.size == made.garden.exits.size
  for exit in made.garden.exits {
    // An arrow's tip is the corner that's between its two barbs.
    (gap, mat) = (project(exit.gap.center()), project(made.garden.mat.plus(0, 0, -85)))
    arrow = only(arrows.filter(mark => mark.center().distance(gap) < 12.0))
    (tail, tip) = (arrow.points[0], arrow.points[3])
    expect tail.distance(mat) < gap.distance(mat) < tip.distance(mat)
  }
}

fn expect_nearer_things_in_front(yard: Garden, gardens: [Mark]) {
  shown =
    yard.fixtures.filter(fixture => is_among(marks.read_parts([fixtures.draw(fixture)]), gardens))
  blocks = shown.map(fixture => fixture.block) + [yard.tree.block()]
  drawings = shown.map(fixtures.draw) + [fixtures.tree(yard.tree)]
  painted =
    drawings.map(drawing => gardens.find(unmoved(drawing, gardens)[0]) else panic("it was found"))
  for index, block in blocks {
    for other, behind in blocks {
      spots = [
        space.at(behind.left + 1, behind.far + 1),
        behind.center(),
        space.at(behind.right - 1, behind.near - 1),
      ]
      if other != index and spots.any(spot => view.hides(block, spot)) {
        expect painted[index] > painted[other]
      }
    }
  }
}

test "there's no sliver of birdbath at the frame, and no corner of tulips behind the shed" {
  set_time_limit(120s)
  (seed, kind) = each((42, garden.Kind.birdbath), (4963, garden.Kind.flowers))
  sample = Sample(u64(seed))
  scrap = only(sample.made.garden.fixtures.filter(fixture => fixture.kind == kind))
  expect copies_of([fixtures.draw(scrap)], gardens_in(sample)).is_empty()
}

// This takes gardens as they come, without waiting for one that has good arcs. Seed 54610 is a
// known miss: its tulips show 44%, which the owner has ruled is about half.
test "furniture shows about half of itself or more, and only what wouldn't is left out" (
  seed: u64,
) {
  set_time_limit(120s)
  var rng = random.new(seed)
  owners = family.imagine(edit rng)
  for _ in 0..10 {
    yard = garden.imagine(edit rng, owners)
    expect_no_scraps(yard, [], marks.read_parts([draw(yard, [])]), [])
  }
}

fn expect_no_scraps(yard: Garden, finds: [Find], gardens: [Mark], over_map: [Mark]) {
  // The dots of an arc are too small to hide anything.
  var in_front = over_map.filter(mark => not is_dot(mark))
  for feature in yard.back_to_front().reversed() {
    drawing = marks.read_parts([
      match feature {
        :fixture(fixture) => fixtures.draw(fixture)
        :tree(tree) => fixtures.tree(tree)
      },
    ])
    is_drawn = is_among(drawing, gardens)
    if feature is :fixture(fixture) and may_be_left_out(fixture, finds) {
      share = share_showing(drawing, in_front)
      expect if is_drawn { share > 0.45 } else { share < 0.6 }
    } else {
      expect is_drawn
    }

    if is_drawn { in_front += drawing }
  }
}

fn may_be_left_out(fixture: garden.Fixture, finds: [Find]) -> Bool {
  fixture.kind is not :house | :gutter | :fence | :hedge | :trampoline
    and not finds.any(find => find.place == fixture)
}

fn is_painted(pixel: svg.Pixel, drawn: [Mark]) -> Bool {
  drawn.any(mark => mark.fill != "none" and mark.surrounds(pixel))
}

fn share_showing(drawing: [Mark], in_front: [Mark], edges: [Mark] = []) -> F64 {
  area = area_of(drawing)
  covers = in_front.filter(mark => mark.area.overlaps(area))
  pixels = List
    .filled_by(900, step => {
      (across, down) = ((F64(step % 30) + 0.5) / 30.0, (F64(step / 30) + 0.5) / 30.0)
      svg.xy(area.left + area.width() * across, area.top + area.height() * down)
    })
    .filter(pixel => is_painted(pixel, drawing))

  near = edges.filter(mark => mark.area.widened(mark.stroke_width).overlaps(area))
  showing = pixels.count(pixel => {
    map_area.distance(pixel) == 0.0
      and not is_painted(pixel, covers)
      and near.all(mark => mark.distance(pixel) > 0.0)
  })

  F64(showing) / F64(pixels.size)
}

// How much of its place shows, for each lost thing that isn't in a gutter.
fn shares_of_places(finds: [Find], gardens: [Mark], over_map: [Mark]) -> List<F64> {
  finds.filter(find => find.place.kind is not :gutter).map(find => {
    drawing = unmoved(fixtures.draw(find.place), gardens)
    painted = gardens.find(drawing[0]) else panic("it was found")
    printed = over_map.filter(mark => {
      not is_dot(mark) and mark.title != "Hailstone" and mark.title != find.loss.belonging.label
    })

    // What's printed has a wide white edge, which hides things too.
    edges = printed.filter(mark => mark.stroke == svg.white)
    share_showing(drawing, gardens[painted + drawing.size..] + printed, edges)
  })
}

fn expect_places_show(sample: Sample) {
  shares = shares_of_places(sample.made.finds, gardens_in(sample), sample.over_map())
  expect shares.filter(share => share <= 0.45) == []
}

test "a seed whose first map hides a place keeps its family, and gets one that shows it" {
  set_time_limit(120s)
  sample = Sample(each(104590, 631, 1410, 2466))
  var rng = random.new(sample.seed)
  expect sample.made.family == family.imagine(edit rng)
  expect_places_show(sample)
}

test "the rain barrel that Ben's mitten is known to be in shows on card 8932" {
  set_time_limit(120s)
  sample = Sample(8932, family_file.read(samples.ada_and_ben))
  expect Set.of(sample.made.finds.map(find => (find.loss.belonging, find.place.kind)))
    == Set.of([(:sandal, :flowers), (:watch, :shed), (:mitten, :barrel)])
  expect_places_show(sample)
}

// Few seeds hide a place, so this moves things in front of each, and moves each to the frame.
test "whatever hides a place, the map is refused if 45% or less shows, and kept if 60% does" (
  seed: u64,
) {
  set_time_limit(120s)
  made = search.plan_for(seed)
  var rng = random.new(seed)
  for index, find in made.finds {
    for intruder in Intruder.all {
      away = rng.between(20, if intruder is :tree { 400 } else { 150 })
      spot = find.place.block.center().plus(away + rng.between(-100, 100), 2 * away)
      if samples.intrude(edit rng, made, intruder, spot) is some(crowded) {
        expect_fair_verdict(crowded)
      }
    }

    if move_to_frame(edit rng, made, index) is some(moved) { expect_fair_verdict(moved) }
  }
}

// Returns none if something already stands there.
fn move_to_frame(edit rng: Rng, take made: Plan, index: Int) -> Plan? {
  find = made.finds[index]
  block = find.place.block
  room = project(block.center()).x - view.corner.x
  by = (room / 0.4).to_int_clamped(0, 5000) + rng.between(-40, 40)
  moved = space.Block { ..block, left: block.left - by, right: block.right - by }
  standing = made.garden.fixtures.map(fixture => fixture.block) + [made.garden.tree.block()]
  if standing.any(other => other.overlaps(moved)) { return none }

  position = made.garden.fixtures.find(find.place) else panic("a place is in its garden")
  made.garden.fixtures[position].block = moved
  made.finds[index].place.block = moved
  made
}

fn expect_fair_verdict(made: Plan) {
  if not crossings.can_follow_arcs(made) or not guesses.could_be_labeled(made) { return }

  gardens = marks.read_parts([draw(made.garden, made.finds)])
  shares = shares_of_places(made.finds, gardens, marks.read_parts([overlay.draw(made)]))
  least = shares.min() else 1.0
  if search.is_readable(made) { expect least > 0.45 } else { expect least < 0.6 }
}
