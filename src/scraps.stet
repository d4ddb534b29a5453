// Finds the furniture that the frame, or what's in front of it, would cut down to a scrap.
part landings

import ./family { Belonging }
import ./garden { Fixture, Garden, Tree }
import ./labels { Labels, Line, Patch }
import ./plan { Find, Plan }
import ./space { Block, Point, at }
import ./svg { Pixel }
import ./view { project }

// Some of the paper that a drawing takes up.
type Cover =
  | box(Block, Int)     // the outline of a block that's raised this far off the ground
  | disc(Pixel, F64)    // with this radius
  | puddle(Point, Int)  // a circle on the ground, with this radius
  | sign(Patch)
  | pointer(Line)

fn Cover.is_over(self, spot: Point) -> Bool {
  match self {
    :box(block, raised) => view.lines_up(block, spot.plus(0, 0, -raised))
    :disc(center, radius) => project(spot).distance(center) < radius
    :puddle(center, radius) => spot.distance(center) < radius
    :sign(patch) => patch.nearest_to(project(spot)) == project(spot)
    :pointer(line) => project(spot).distance_to_line(line.from, line.to) < 2.25
  }
}

// A fixture's own block is too generous for what's round, low or under a pitched roof.
fn shape_of(fixture: Fixture) -> List<Cover> {
  // Each part has a width, a depth, a bottom and a top, and they all share the fixture's middle.
  parts: List<(Int, Int, Int, Int)> = match fixture.kind {
    :shed => [(250, 200, 0, 200), (250, 134, 0, 222), (250, 66, 0, 241)]
    :greenhouse => [(200, 260, 0, 168), (134, 260, 0, 195), (66, 260, 0, 220)]
    :doghouse => [(110, 130, 0, 75), (40, 130, 0, 106)]
    :trampoline => [(410, 170, 0, 85), (310, 310, 0, 85), (170, 410, 0, 85)]
    :pond => [(260, 80, 0, 1), (190, 150, 0, 1), (90, 200, 0, 1)]
    :cabbages => [(260, 170, 0, 4)]
    :flowers => [(240, 110, 0, 6)]
    :birdbath => [
      (53, 53, 0, 1),
      (16, 16, 0, 90),
      (94, 40, 84, 90),
      (74, 74, 84, 90),
      (40, 94, 84, 90),
    ]
    :barrel => [(80, 44, 0, 110), (44, 80, 0, 110)]
    :hedge => return [:box(fixture.block.widened(-12), 0)]
    :house | :gutter | :fence => return [:box(fixture.block, 0)]
  }

  parts.map(
    ((width, depth, bottom, top)) => Cover.box(
      Block.around(fixture.block.center(), width, depth, top - bottom),
      bottom,
    )
  )
}

fn tree_shape(tree: Tree) -> List<Cover> {
  [:disc(project(tree.crown), 0.96 * F64(tree.radius) * view.scale), :box(tree.trunk(), 0)]
}

// Returns how much of the shape in this block is in the frame, and under none of the covers.
fn percent_showing(block: Block, shape: [Cover], covers: [Cover], rows: Size) -> Int {
  // Each spot on the ground stands for a pixel, and this grid takes in all that the block hides.
  Block { left, right, far, near, top } = block
  spots = List
    .filled_by(
      rows * rows,
      step => at(
        right - (right - left + top) * (step % rows) / (rows - 1),
        near - (near - far + 2 * top) * (step / rows) / (rows - 1),
      ),
    )
    .filter(spot => shape.any(part => part.is_over(spot)))

  showing = spots.count(
    spot => view.is_in_frame(project(spot), 0.0) and not covers.any(cover => cover.is_over(spot))
  )
  100 * showing / spots.size
}

// Shapes are only rough, so this asks for a little over half.
fn shows_half(fixture: Fixture, covers: [Cover]) -> Bool {
  percent_showing(fixture.block, shape_of(fixture), covers, rows: 50) >= 51
}

// These are only left out of the picture. The arcs and labels still keep clear of them, so that a
// seed keeps its arcs.
pub fn among(yard: Garden, finds: [Find]) -> List<Fixture> {
  var scraps = List<Fixture>()
  var covers = finds.map(find => Cover.disc(labels.resting_on(project(find.arc.to)).center, 16.0))

  // The nearest come first, since a scrap that's left out hides nothing.
  for index in yard.back_to_front().reversed() {
    fixture = yard.fixtures.get(index) else {
      covers += tree_shape(yard.tree)
      continue
    }

    is_spare = fixture.kind.stands_free()
      and fixture.kind is not :trampoline
      and not finds.any(find => find.place == fixture)
    if is_spare and not shows_half(fixture, covers) {
      scraps.push(fixture)
    } else {
      covers += shape_of(fixture)
    }
  }

  scraps
}
