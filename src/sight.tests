import ./search

fn side_of(from: Pixel, to: Pixel, point: Pixel) -> F64 {
  (to.x - from.x) * (point.y - from.y) - (to.y - from.y) * (point.x - from.x)
}

fn lines_cross(one: [Pixel], other: [Pixel]) -> Bool {
  for i in 1..one.size {
    for j in 1..other.size {
      (a, b, c, d) = (one[i - 1], one[i], other[j - 1], other[j])
      if side_of(a, b, c) * side_of(a, b, d) < 0.0 and side_of(c, d, a) * side_of(c, d, b) < 0.0 {
        return true
      }
    }
  }

  false
}

expect lines_cross([svg.xy(0.0, 0.0), svg.xy(2.0, 2.0)], [svg.xy(0.0, 2.0), svg.xy(2.0, 0.0)])

// Two arcs from one hollow may share their first dots, and rounding to centimeters then decides
// which is on which side. This returns the dots from the first that's half a pixel off the other
// line.
fn once_parted(dots: [Pixel], other: [Pixel]) -> List<Pixel> {
  parting = dots.find_where(dot => every index in 1..other.size {
    (from, to) = (other[index - 1], other[index])
    dot.distance(from) > from.distance(to) or side_of(from, to, dot).abs() > 0.5 * from.distance(to)
  }) else panic("the arcs never part")

  copy dots[parting..]
}

test "lines that part by a pixel and then change sides do cross" {
  straight = [0.0, 12.0, 24.0, 36.0].map(x => svg.xy(x, 0.0))
  weaving = [svg.xy(0.0, 0.0), svg.xy(12.0, 1.0), svg.xy(24.0, -1.0)]
  expect lines_cross(once_parted(weaving, straight), straight)
}

test "no two arcs cross on paper, and just one stops short" (seed: u64) {
  set_time_limit(120s)
  expect_untangled(seed)
}

// Seed 0 once had two arcs that crossed just after they left the same hollow.
test "nor do they on the first cards" {
  set_time_limit(120s)
  expect_untangled(u64(each(0..20)))
}

test "nor do two arcs whose first dots are shared, and weave by a fraction of a pixel" {
  set_time_limit(120s)
  expect_untangled(each(254, 4338))
}

test "nor do Cleo's, which once parted by 11 pixels and crossed near their tops" {
  set_time_limit(120s)
  expect_untangled(6803)
}

fn expect_untangled(seed: u64) {
  made = search.plan_for(seed)
  drawn = tracks(made)
  expect drawn.count(track => track.is_stopped) == 1
  for index, find in made.finds { expect drawn[index].end == project(find.arc.to) }
  for index, track in drawn {
    for other in drawn[..index] {
      expect not lines_cross(once_parted(track.dots, other.dots), other.dots)
    }
  }
}

test "nothing stands between a lost thing and the reader" (seed: u64) {
  set_time_limit(120s)
  made = search.plan_for(seed)
  for find in made.finds {
    for step in 1..500 {
      point = find.arc.to.plus(step, 2 * step, (step * 55).ceil_div(38))
      expect project(point).distance(project(find.arc.to)) < 1.0
      expect point.distance(made.garden.tree.crown) > made.garden.tree.radius
      expect not made.garden.fixtures.any(fixture => {
        block = fixture.block
        block.left < point.x < block.right
          and block.far < point.y < block.near
          and point.z < block.top
      })
    }
  }
}
