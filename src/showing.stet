// Measures how much of a fixture shows, inside the frame and past what's in front of it.
import ./garden { Fixture, Garden }
import ./shapes { Cover, Precision }
import ./space { Block, at }
import ./view { project }

// Walks the garden from front to back, and returns the fixtures that `is_hidden` says too little
// shows of, given all that's in front. Those hide nothing themselves. `covers` starts as what's
// printed over the whole garden.
pub fn hidden_in(
  yard: Garden,
  precision: Precision,
  take covers: List<Cover>,
  is_hidden: fn(Fixture, [Cover]) -> Bool,
) -> List<Fixture> {
  var hidden = List<Fixture>()
  for index in yard.back_to_front().reversed() {
    fixture = yard.fixtures.get(index) else {
      covers += shapes.of_tree(yard.tree)
      continue
    }

    if is_hidden(fixture, covers) {
      hidden.push(fixture)
    } else {
      covers += shapes.of_fixture(fixture, precision)
    }
  }

  hidden
}

// Returns how much of the fixture is in the frame, and under none of the covers.
pub fn percent(fixture: Fixture, precision: Precision, covers: [Cover]) -> Int {
  (shape, rows) = (shapes.of_fixture(fixture, precision), precision.rows)

  // Each spot on the ground stands for a pixel, and this grid takes in all that the block hides.
  Block { left, right, far, near, top } = fixture.block
  spots = List
    .filled_by(
      rows * rows,
      step => at(
        right - (right - left + top) * (step % rows) / (rows - 1),
        near - (near - far + 2 * top) * (step / rows) / (rows - 1),
      ),
    )
    .filter(spot => shape.any(part => part.is_over(spot)))

  showing = spots.count(
    spot => view.is_in_frame(project(spot), 0.0) and not covers.any(cover => cover.is_over(spot))
  )
  100 * showing / spots.size
}
