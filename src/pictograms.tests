import ./geometry { Area }
import ./marks { area_of, read_parts }

test "each belonging is drawn within 24 pixels of its origin, and so is its halo's outline" {
  belonging = each(Belonging.all)
  drawn = area_of(read_parts([draw(Loss { child: 0, belonging, year: 2000 })]))
  expect Area { left: -24.01, top: -24.01, right: 24.01, bottom: 24.01 }.holds(drawn)
  expect max(drawn.width(), drawn.height()) > 40.0
  expect area_of(read_parts([halo(belonging)])) == drawn
}

test "no two children have the same color" {
  expect Set.of([0, 1, 2, 3].map(child => color_of(child))).size == 4
}
