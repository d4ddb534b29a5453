// Simple shapes that stand for the drawings on the map, to tell what hides what.
import ./family { Belonging }
import ./garden { Fixture, Tree }
import ./labels { Labels, Line, Patch }
import ./plan { Find }
import ./space { Block, Point }
import ./svg { Pixel }
import ./view { project }

// Some of the paper that a drawing takes up.
pub type Cover =
  | box(Block, Int)     // the outline of a block that's raised this far off the ground
  | disc(Pixel, F64)    // with this radius
  | puddle(Point, Int)  // a circle on the ground, with this radius
  | sign(Patch)
  | pointer(Line)

pub fn Cover.is_over(self, spot: Point) -> Bool {
  match self {
    :box(block, raised) => view.lines_up(block, spot.plus(0, 0, -raised))
    :disc(center, radius) => project(spot).distance(center) < radius
    :puddle(center, radius) => spot.distance(center) < radius
    :sign(patch) => patch.nearest_to(project(spot)) == project(spot)
    :pointer(line) => project(spot).distance_to_line(line.from, line.to) < 2.25
  }
}

// A rough shape can be out by a tenth around a hedge, a pond or a roof, and a close one by a few
// points. Cards depend on both: rough ones choose the furniture that's left out, and close ones
// choose the maps that are refused. A shape is measured on a grid of `rows` by `rows`.
pub table Precision | rows: Size {
  rough             | 50
  close             | 100
}

pub fn of_fixture(fixture: Fixture, precision: Precision) -> List<Cover> {
  match precision {
    :rough => shape_of(fixture)
    :close => closer_shape_of(fixture)
  }
}

// A fixture's own block is too generous for what's round, low or under a pitched roof.
fn shape_of(fixture: Fixture) -> List<Cover> {
  // Each part has a width, a depth, a bottom and a top, and they all share the fixture's middle.
  parts: List<(Int, Int, Int, Int)> = match fixture.kind {
    :shed => [(250, 200, 0, 200), (250, 134, 0, 222), (250, 66, 0, 241)]
    :greenhouse => [(200, 260, 0, 168), (134, 260, 0, 195), (66, 260, 0, 220)]
    :doghouse => [(110, 130, 0, 75), (40, 130, 0, 106)]
    :trampoline => [(410, 170, 0, 85), (310, 310, 0, 85), (170, 410, 0, 85)]
    :pond => [(260, 80, 0, 1), (190, 150, 0, 1), (90, 200, 0, 1)]
    :cabbages => [(260, 170, 0, 4)]
    :flowers => [(240, 110, 0, 6)]
    :birdbath => [
      (53, 53, 0, 1),
      (16, 16, 0, 90),
      (94, 40, 84, 90),
      (74, 74, 84, 90),
      (40, 94, 84, 90),
    ]
    :barrel => [(80, 44, 0, 110), (44, 80, 0, 110)]
    :hedge => return [:box(fixture.block.widened(-12), 0)]
    :house | :gutter | :fence => return [:box(fixture.block, 0)]
  }

  parts.map(
    ((width, depth, bottom, top)) => Cover.box(
      Block.around(fixture.block.center(), width, depth, top - bottom),
      bottom,
    )
  )
}

fn closer_shape_of(fixture: Fixture) -> List<Cover> {
  block = fixture.block
  match fixture.kind {
    :hedge => [:box(Block { ..block.widened(-12), top: block.top + 10 }, -5)]
    :pond => [:puddle(block.center().plus(-30, 0), 107), :puddle(block.center().plus(60, 20), 77)]
    :shed => pitched(block, eaves: 198, narrowing: (0, 20))
    :greenhouse => pitched(block, eaves: 163, narrowing: (20, 0))
    :doghouse => pitched(block, eaves: 74, narrowing: (11, 0))
    else => shape_of(fixture)
  }
}

// A building whose roof rises in ten steps, each this much less wide and less deep than the last.
fn pitched(block: Block, eaves: Int, narrowing: (Int, Int)) -> List<Cover> {
  List.filled_by(10, step => {
    width = block.right - block.left - narrowing.0 * step
    depth = block.near - block.far - narrowing.1 * step
    top = eaves + (block.top - eaves) * step / 10
    Cover.box(Block.around(block.center(), width, depth, top), 0)
  })
}

pub fn of_tree(tree: Tree) -> List<Cover> {
  [:disc(project(tree.crown), 0.96 * F64(tree.radius) * view.scale), :box(tree.trunk(), 0)]
}

pub fn of_labels(placed: Labels) -> List<Cover> {
  var covers = placed.numbers.map(number => Cover.disc(number.center, number.width / 2.0))
    + (placed.exits + [placed.tree]).map(patch => Cover.sign(patch))
  if placed.leader is some(line) { covers.push(:pointer(line)) }
  covers
}

pub fn of_thing(find: Find, precision: Precision) -> List<Cover> {
  middle = labels.resting_on(project(find.arc.to)).center
  match precision {
    :rough => [:disc(middle, 16.0)]
    :close => discs_of(find.loss.belonging)
      .map(((x, y, radius)) => Cover.disc(middle.plus(F64(x), F64(y)), F64(radius)))
  }
}

// Three discs that make up a belonging on the map, with its white edge. Each has an offset from the
// middle and a radius, in pixels.
table discs_of(belonging: Belonging) -> [(Int, Int, Int); 3] {
  :sandal    => [(0, -10, 13), (1, 0, 12), (1, 13, 10)]
  :retainer  => [(-9, 3, 12), (0, -2, 15), (8, 2, 13)]
  :astronaut => [(2, -7, 15), (-12, 3, 6), (0, 13, 11)]
  :glasses   => [(-11, 4, 12), (11, 4, 11), (11, -10, 5)]
  :recorder  => [(12, -12, 8), (0, 0, 8), (-12, 12, 9)]
  :rabbit    => [(-4, -14, 8), (10, -12, 8), (0, 8, 15)]
  :key       => [(-10, 0, 13), (10, 2, 9), (14, 2, 8)]
  :mitten    => [(2, -9, 13), (-12, -2, 7), (1, 9, 14)]
  :dinosaur  => [(-13, -2, 9), (0, 1, 16), (17, 2, 6)]
  :watch     => [(0, -15, 8), (0, 0, 14), (0, 15, 8)]
  :radio     => [(-6, -18, 5), (0, -2, 13), (0, 10, 13)]
  :boot      => [(-6, -10, 12), (-4, 8, 13), (9, 12, 10)]
  :cap       => [(-12, 0, 9), (-2, -2, 13), (13, 8, 7)]
  :car       => [(-11, 5, 11), (-2, -2, 13), (12, 6, 10)]
  :medal     => [(-10, -17, 6), (0, -11, 12), (0, 9, 13)]
  :sock      => [(-5, -11, 11), (-4, 4, 12), (10, 13, 9)]
}
