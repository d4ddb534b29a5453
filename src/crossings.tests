import random
import ./family { Family }
import ./flight
import ./geometry
import ./samples
import ./search
import ./view { project }

fn side_of(from: Pixel, to: Pixel, point: Pixel) -> F64 {
  (to.x - from.x) * (point.y - from.y) - (to.y - from.y) * (point.x - from.x)
}

fn lines_cross(one: [Pixel], other: [Pixel]) -> Bool {
  for i in 1..one.size {
    for j in 1..other.size {
      (a, b, c, d) = (one[i - 1], one[i], other[j - 1], other[j])
      if (side_of(a, b, c) > 0.0) != (side_of(a, b, d) > 0.0)
          and (side_of(c, d, a) > 0.0) != (side_of(c, d, b) > 0.0) {
        return true
      }
    }
  }

  false
}

expect lines_cross([svg.xy(0.0, 0.0), svg.xy(2.0, 2.0)], [svg.xy(0.0, 2.0), svg.xy(2.0, 0.0)])

test "lines cross even if it's at a dot that they share" {
  rising = [0.0, 1.0, 2.0].map(x => svg.xy(x, x))
  expect lines_cross(rising, rising.map(dot => svg.xy(dot.x, 2.0 - dot.y)))
}

// Two arcs from one hollow may weave as they set out. This returns the dots from the first that's
// more than a pixel off the other line.
fn once_parted(dots: [Pixel], other: [Pixel]) -> List<Pixel> {
  parting = dots.find_where(dot => geometry.distance_to_line(dot, other) > 1.0) else dots.size
  copy dots[parting..]
}

test "lines that part by over a pixel and then change sides do cross" {
  straight = [0.0, 12.0, 24.0, 36.0].map(x => svg.xy(x, 0.0))
  gap = each(0.9, 1.1)
  weaving = [svg.xy(0.0, 0.0), svg.xy(11.0, gap), svg.xy(23.0, -gap)]
  expect lines_cross(once_parted(weaving, straight), straight) == (gap > 1.0)
}

fn any_cross(drawn: [Track]) -> Bool {
  lines = drawn.map(track => track.dots + [track.end])
  lines.any(line => lines.any(other => lines_cross(once_parted(line, other), other)))
}

// Few seeds have arcs that cross, so this throws pairs that nearly line up, from one hollow.
test "two arcs from one hollow are refused just if they cross once they've parted" (seed: u64) {
  set_time_limit(120s)
  var made = search.plan_for(seed), rng = random.new(seed)
  made.hollows.truncate(1)
  made.finds.truncate(1)
  (made.finds[0].loss.child, made.family.still_missing.child) = (0, 0)
  (start, slope) = (made.hollows[0].seat.on(made.garden.mat), made.hollows[0].slope)
  for _ in 0..100 {
    (x, y) = (rng.between(300, 900) * if rng.chance(0.5) { 1 } else { -1 }, rng.between(-500, 500))
    percent = rng.between(50, 150)
    beside = start.plus(x * percent / 100, y * percent / 100 + rng.between(-60, 60))
    made.finds[0].arc = flight.launch(start, start.plus(x, y), slope) else panic("it's level")
    made.over_tree = flight.launch(start, beside, slope) else panic("it's level")
    expect can_follow_arcs(made) != any_cross(tracing.tracks(made))
  }
}

test "no two arcs cross on paper, and just one stops short" (seed: u64) {
  set_time_limit(120s)
  expect_untangled(seed)
}

// Seed 0 once had two arcs that crossed just after they left the same hollow.
test "no two arcs cross on the first twenty cards" {
  set_time_limit(120s)
  expect_untangled(u64(each(0..20)))
}

test "two arcs that share their first dots, and weave by a fraction of a pixel, don't cross" {
  set_time_limit(120s)
  expect_untangled(each(254, 4338))
}

test "Cleo's two arcs on card 6803 don't part and then cross near their tops" {
  set_time_limit(120s)
  expect_untangled(6803)
}

test "no two arcs cross for a family from a file" (seed: u64) {
  set_time_limit(120s)
  expect_untangled(seed, samples.any_family(seed))
}

fn expect_untangled(seed: u64, ours: Family? = none) {
  made = search.plan_for(seed, ours)
  drawn = tracing.tracks(made)
  expect drawn.count(track => track.is_stopped) == 1
  for index, find in made.finds { expect drawn[index].end == project(find.arc.to) }
  expect not any_cross(drawn)
}
