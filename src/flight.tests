const lob = Arc { from: at(0, 0, 0), to: at(1000, 0, 0), rise: 400 }

fn fence(x: Int, top: Int) -> Block { Block { left: x, right: x + 1, far: -50, near: 50, top } }

expect launch(lob.from, lob.to, 160) == lob
expect launch(at(0, 0, 0), at(100, 0, 300), 160) is none
expect lob.position(ticks / 2) == at(500, 0, 400) and lob.position(ticks / 4) == at(250, 0, 300)

test "a lob is believable, but not a line drive, a moon shot or a landing from below" {
  expect lob.is_believable()
  expect not Arc { ..lob, rise: each(0, 100, 1000) }.is_believable()
  expect not Arc { from: lob.from, to: at(300, 0, 400), rise: 90 }.is_believable()
}

test "the longest bounce is the textbook's v²/g, which is 19.98 m" {
  expect Arc { from: lob.from, to: at(1996, 0), rise: 499 }.is_believable()
  expect not Arc { from: lob.from, to: at(2000, 0), rise: 500 }.is_believable()
}

// Card 3223 once had this arc, which comes down at 44.95 degrees.
test "an arc that's only just too shallow isn't believable" {
  expect not Arc { from: at(544, 482, 85), to: at(905, 238, 250), rise: 150 }.is_believable()
}

test "an arc clears a low fence, and one that it doesn't cross" {
  expect lob.clears(fence(500, 390))
  expect lob.clears(fence(each(-20, 1020), 900))
  expect lob.clears(Block { ..fence(500, 900), far: 1 })
}

test "a thin, tall fence stops an arc wherever it stands" {
  for x in 0..1000 { expect not lob.clears(fence(x, 401)) }
}

test "an arc may land on a roof, but not under it" {
  shed = Block.around(at(1000, 0), 200, 200, 220)
  expect Arc { ..lob, to: at(1000, 0, 220) }.clears(shed)
  expect not Arc { ..lob, to: at(1000, 0, 219) }.clears(shed)
}
