import ./space { at }

const oak = Tree { crown: at(500, 0, 400), radius: 200, old_height: 160 }

test "a stone stops at the edge of the crown, and one that goes wide or under doesn't" {
  lob = Arc { from: at(0, 0), to: at(1000, 0), rise: 400 }
  tick = strike(lob, oak) else panic("the lob goes through the middle of the crown")
  expect 196 <= lob.position(tick).distance(oak.crown) <= 200 and lob.position(tick).x < 500
  expect strike(Arc { ..lob, from: at(0, 201), to: at(1000, 201) }, oak) is none
  expect strike(Arc { ..lob, rise: 199 }, oak) is none
}

// This is why `is_sound` asks `strike` about each find, and doesn't rely on its clearance.
test "an arc that grazes the tree can clear its block, and still be stopped" {
  graze = Arc { from: at(0, 200), to: at(1000, 201), rise: 400 }
  expect graze.clears(oak.block()) and strike(graze, oak) is not none
}

test "a hollow throws within 18 degrees of its lean, whichever way that is" {
  (seat, mat) = (Seat { row: 3, column: :c }, at(-48, 0))
  (goal, bearing) = each(
    (at(600, 0), 0.0),
    (at(0, 600), 90.0),
    (at(-600, 0), 180.0),
    (at(-600, 0), -180.0),
    (at(400, -400), -45.0),
  )
  arc = flight.launch(at(0, 0), goal, 200) else panic("it can reach level ground")
  side = each(-1.0, 1.0)
  expect Hollow { seat, bearing: bearing + 17.9 * side, slope: 200 }.throws(arc, mat)
  expect not Hollow { seat, bearing: bearing + 18.1 * side, slope: 200 }.throws(arc, mat)
}
