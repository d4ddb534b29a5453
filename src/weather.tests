// These tests read the hail on the finished card.
import ./marks { Mark, only }
import ./pictograms { color_of }
import ./samples { Sample, map_area }
import ./scenery

fn is_hail(mark: Mark) -> Bool { mark.title == "Hailstone" }

// The stones themselves, without their streaks.
fn stones_in(drawn: [Mark]) -> List<Mark> {
  drawn.filter(mark => is_hail(mark) and mark.fill == white)
}

test "hail strikes every hollow, is plain to see and covers nothing, on some chosen cards" {
  set_time_limit(120s)
  expect_true_hail(Sample(each(7, 42, 124, 254, 4963, 5052, 6803, 0, 1, 2)))
}

test "hail strikes every hollow, is plain to see and covers nothing, on any card" (seed: u64) {
  set_time_limit(120s)
  expect_true_hail(Sample(seed))
}

test "hail strikes every hollow and covers nothing for a family from a file" (seed: u64) {
  set_time_limit(120s)
  expect_true_hail(Sample(seed, samples.any_family(seed)))
}

fn expect_true_hail(sample: Sample) {
  expect_hail_is_plain(sample.over_map())
  expect_hollows_struck(sample.made, sample.over_map())
  expect_nothing_under_hail(sample.marks)
}

fn expect_hollows_struck(made: Plan, map: [Mark]) {
  for child, hollow in made.hollows {
    start = project(hollow.seat.on(made.garden.mat))
    painted = map.find_where(mark => mark.fill == color_of(child) and mark.surrounds(start))
      else panic("the hollow isn't drawn")
    (worn, above) = (map[painted], map[painted + 1..].filter(is_hail))

    // Just one stone is on it, and touches the spot where its arcs begin.
    stone = only(stones_in(above).filter(mark => touches(mark, worn)))
    expect worn.surrounds(stone.center()) and stone.distance(start) < 0.5

    // Streaks that lead to other hollows keep off it, and over half of its color shows.
    nearby = above.filter(mark => touches(mark, worn))
    expect nearby.all(mark => mark.points.any(point => point.distance(stone.center()) < 11.0))
    color =
      worn.points.flat_map(edge => [0.35, 0.61, 0.79, 0.93].map(out => start.part_way(edge, out)))
    expect 2 * color.count(pixel => nearby.all(mark => mark.distance(pixel) > 0.0)) > color.size
  }
}

// From 0 for black to 255 for white.
fn lightness(color: Str) -> Int {
  [1, 3, 5].sum(at => color[at..at + 2].parse_digits(16) else panic("{color} isn't a color")) / 3
}

fn expect_hail_is_plain(map: [Mark]) {
  stones = stones_in(map)
  expect 12 <= stones.size <= 44
  expect map.filter(is_hail).all(mark => map_area.holds(mark.area))

  // On a card that's 600 pixels wide, a stone is over 5 across. It's white and has corners and a
  // dark edge, which no dot has.
  for stone in stones {
    expect min(stone.area.width(), stone.area.height()) > 10.0
    expect stone.shape is :path and stone.points.size < 9
    expect lightness(stone.stroke) < 100 and stone.stroke_width >= 1.5
  }
}

// Whether any paint of a stone or its streaks, which are straight-edged, is on the other mark.
fn touches(hail: Mark, other: Mark) -> Bool {
  if not hail.area.widened(hail.stroke_width + other.stroke_width).overlaps(other.area) {
    return false
  }

  if other.shape is :circle {
    return hail.distance(other.center()) <= (other.area.width() + other.stroke_width) / 2.0
  }

  hail.points.any(point => other.distance(point) <= hail.stroke_width / 2.0)
    or other.points.any(point => hail.distance(point) <= other.stroke_width / 2.0)
}

// This takes in the panels and the seating plan too.
fn expect_nothing_under_hail(drawn: [Mark]) {
  dots_and_numbers = drawn.filter(mark => mark.shape is :circle and mark.stroke == white)
  things_and_inset = drawn.filter(mark => mark.title != "" and not is_hail(mark))
  stars = drawn.filter(mark => mark.stroke == white and mark.points.size == 17)
  words_and_exits = drawn.filter(mark => mark.shape is :text or mark.fill == scenery.exit_green)
  precious = dots_and_numbers + things_and_inset + stars + words_and_exits
  for mark in drawn.filter(is_hail) {
    expect precious.filter(other => touches(mark, other)).map(other => other.fill) == []
  }
}
