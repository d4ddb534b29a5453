// Measures how much of a fixture shows, inside the frame and past what's in front of it.
import ./garden { Feature, Fixture }
import ./shapes { Cover, Precision }
import ./space { Block, at }
import ./view { project }

// Returns the features, which run from back to front, without each fixture that `is_hidden` says
// too little shows of, given all that's in front. `covers` starts as what's printed over the
// garden.
pub fn without_hidden(
  features: [Feature],
  precision: Precision,
  take covers: List<Cover>,
  is_hidden: fn(Fixture, [Cover]) -> Bool,
) -> List<Feature> {
  var kept = List<Feature>()

  // The nearest come first, since what's left out hides nothing.
  for feature in features.reversed() {
    if feature is :fixture(fixture) and is_hidden(fixture, covers) { continue }

    kept.push(feature)
    covers += match feature {
      :fixture(fixture) => shapes.of_fixture(fixture, precision)
      :tree(tree) => shapes.of_tree(tree)
    }
  }

  kept.reversed()
}

// Returns how much of the fixture is in the frame, and under none of the covers.
pub fn percent(fixture: Fixture, precision: Precision, covers: [Cover]) -> Int {
  (shape, rows) = (shapes.of_fixture(fixture, precision), precision.rows)

  // Each spot on the ground stands for a pixel, and this grid takes in all that the block hides.
  Block { left, right, far, near, top } = fixture.block
  spots = List
    .filled_by(
      rows * rows,
      step => at(
        right - (right - left + top) * (step % rows) / (rows - 1),
        near - (near - far + 2 * top) * (step / rows) / (rows - 1),
      ),
    )
    .filter(spot => shape.any(part => part.is_over(spot)))

  showing = spots.count(
    spot => view.is_in_frame(project(spot), 0.0) and not covers.any(cover => cover.is_over(spot))
  )
  100 * showing / spots.size
}
