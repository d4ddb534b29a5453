// These tests read the exits on the finished map.
import random { Rng }
import ./fixtures
import ./garden { Exit }
import ./marks { Mark }
import ./overlay
import ./samples { Intruder, Sample, is_dot }
import ./scenery { exit_green }
import ./search
import ./svg { Pixel }

test "an exit isn't covered by a shed, a lost thing, the tree or a number" {
  set_time_limit(120s)
  Sample { made, marks: drawn, .. } = Sample(each(1311, 944, 155, 306, 421))
  expect what_covers_exits(made, drawn) == []
}

test "an exit isn't covered by the young tree, even where there's no room beside the trunk" {
  set_time_limit(120s)
  Sample { made, marks: drawn, .. } = Sample(each(7, 42, 115, 240, 863, 954, 7387))
  expect what_covers_exits(made, drawn) == []
}

test "the exits show for a family from a file" (seed: u64) {
  set_time_limit(120s)
  Sample { made, marks: drawn, .. } = Sample(seed, samples.any_family(seed))
  expect what_covers_exits(made, drawn) == []
}

// Few seeds put anything near an exit, so this moves things there.
test "whatever is moved near an exit, a map that's accepted still shows it" (seed: u64) {
  set_time_limit(120s)
  expect_exits_survive_crowding(seed)
}

test "a pond that's moved near an exit doesn't cover it, though it has no height" {
  set_time_limit(120s)
  expect_exits_survive_crowding(33004)
}

fn expect_exits_survive_crowding(seed: u64) {
  made = search.plan_for(seed)
  expect what_covers_exits(made, map_of(made)) == []

  var rng = random.new(seed)
  for exit in made.garden.exits {
    for intruder in Intruder.all {
      crowded = move_near(edit rng, made, intruder, exit) else continue
      if not are_in_view(crowded) or labels.place(crowded) is none { continue }
      expect what_covers_exits(crowded, map_of(crowded)) == []
    }
  }
}

fn map_of(made: Plan) -> List<Mark> {
  marks.read_parts([scenery.draw(made.garden, made.finds), overlay.draw(made)])
}

// Returns none if something already stands there.
fn move_near(edit rng: Rng, take made: Plan, intruder: Intruder, exit: Exit) -> Plan? {
  toward_reader = rng.below(150)
  spot =
    exit.beyond(rng.between(-40, 300), rng.between(-90, 90)).plus(toward_reader, 2 * toward_reader)
  samples.intrude(edit rng, made, intruder, spot)
}

// Returns the color of each mark that's over an exit's arrow, from its gap to its tip, or is
// printed over the middle of the gap. The arrow may pass behind the fence, and under dots.
fn what_covers_exits(made: Plan, drawn: [Mark]) -> List<Text> {
  boundary = made.garden.fixtures.filter(fixture => fixture.kind is :fence | :hedge)
  fencing = Set.of(marks.read_parts(boundary.map(fixtures.draw)).map(mark => mark.source))
  var colors = List<Text>()
  for exit in made.garden.exits {
    painted = drawn.find_where(
      mark => mark.fill == exit_green and mark.surrounds(project(exit.gap.center()))
    ) else panic("the exit has no arrow")
    (arrow, opening) = (drawn[painted], project(exit.gap.center(60)))
    var ground = List<Pixel>()
    for out in 0..=200 by 5 {
      for aside in -75..=75 by 5 { ground.push(project(exit.beyond(out, aside))) }
    }

    way_out = ground.filter(pixel => arrow.surrounds(pixel))
    for mark in drawn[painted + 1..] {
      if mark.title.starts_with("The same tree")
          and way_out.any(pixel => mark.distance(pixel) < 0.0) {
        colors.push(mark.stroke)
      }

      if mark.fill == "none" or is_dot(mark) or fencing.has(mark.source) { continue }
      if (mark.area.overlaps(arrow.area) and way_out.any(pixel => mark.surrounds(pixel)))
          or (mark.window is none and mark.surrounds(opening)) {
        colors.push(mark.fill)
      }
    }
  }

  colors
}
