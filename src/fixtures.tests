// An arc is only known to clear a thing's block, so the drawing mustn't be any larger.
import random
import ./family
import ./geometry
import ./marks { area_of, read_parts }

fn corners(block: Block) -> List<Pixel> {
  Block { left, right, far, near, top } = block
  [0, top].flat_map(
    z => [at(left, far, z), at(right, far, z), at(right, near, z), at(left, near, z)].map(project)
  )
}

// Returns how far a drawing gets outside a block's outline on paper, whose sides follow the three
// axes.
fn overhang(drawing: Html, block: Block) -> F64 {
  points = read_parts([drawing]).flat_map(mark => mark.points)
  var worst = 0.0
  for axis in [at(100, 0), at(0, 100), at(0, 0, 100)] {
    (from, to) = (project(at(0, 0)), project(axis))
    limits = corners(block).map(corner => offset(corner, from, to)).sorted_by(it => it)
    for point in points {
      worst =
        max(worst, max(limits[0] - offset(point, from, to), offset(point, from, to) - limits[7]))
    }
  }

  worst
}

// How far the pixel is to one side of a line.
fn offset(pixel: Pixel, from: Pixel, to: Pixel) -> F64 {
  ((to.x - from.x) * (pixel.y - from.y) - (to.y - from.y) * (pixel.x - from.x)) / from.distance(to)
}

fn expect_fits(drawing: Html, block: Block) {
  // Positions are written to a hundredth of a pixel.
  expect overhang(drawing, block) <= 0.02

  // Something round fills least, at about 0.7 each way, and a gutter is mostly the air under it.
  (drawn, room) = (area_of(read_parts([drawing])), geometry.around(corners(block)))
  expect drawn.width() > 0.65 * room.width() and drawn.height() > 0.55 * room.height()
}

test "each thing in a garden is drawn within its block, and fills most of it" (seed: u64) {
  var rng = random.new(seed)
  owners = family.imagine(edit rng)
  yard = garden.imagine(edit rng, owners)
  expect_fits(tree(yard.tree), yard.tree.block())
  for fixture in yard.fixtures { expect_fits(draw(fixture), fixture.block) }
}
