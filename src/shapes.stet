// Simple shapes that stand for the drawings on the map, to tell what hides what.
import ./family { Belonging }
import ./fixtures
import ./garden { Fixture, Tree }
import ./labels { Labels, Line, Patch }
import ./plan { Find }
import ./space { Block, Point }
import ./svg { Pixel }
import ./view { project }

// Some of the paper that a drawing takes up.
pub type Cover =
  | box(Block, Int)     // the outline of a block that's raised this far off the ground
  | disc(Pixel, F64)    // with this radius
  | puddle(Point, Int)  // a circle on the ground, with this radius
  | sign(Patch)
  | pointer(Line)

pub fn Cover.is_over(self, spot: Point) -> Bool {
  match self {
    :box(block, raised) => view.lines_up(block, spot.plus(0, 0, -raised))
    :disc(center, radius) => project(spot).distance(center) < radius
    :puddle(center, radius) => spot.distance(center) < radius
    :sign(patch) => patch.nearest_to(project(spot)) == project(spot)
    :pointer(line) => project(spot).distance_to_line(line.from, line.to) < 2.25
  }
}

// The percentage of a fixture that shows can be out by a dozen points with rough shapes, and by a
// few with close ones. Cards depend on both: rough ones choose the furniture that's left out, and
// close ones choose the maps that are refused. A shape is measured on a grid of `rows` by `rows`.
pub table Precision | rows: Size {
  rough             | 50
  close             | 100
}

// Each shape follows the drawing of the same name in fixtures.stet. A fixture's own block is too
// generous for what's round, low or under a pitched roof.
pub fn of_fixture(fixture: Fixture, precision: Precision) -> List<Cover> {
  block = fixture.block
  match fixture.kind {
    :house | :gutter | :fence => [:box(block, 0)]
    :hedge => hedge(block, precision)
    :trampoline => trampoline(block)
    :shed => shed(block, precision)
    :greenhouse => greenhouse(block, precision)
    :doghouse => doghouse(block, precision)
    :pond => pond(block, precision)
    :cabbages => bed(block, height: 4)
    :flowers => bed(block, height: 6)
    :birdbath => birdbath(block)
    :barrel => barrel(block)
  }
}

// A box over the middle of a block.
fn slab(block: Block, width: Int, depth: Int, top: Int, bottom: Int = 0) -> Cover {
  :box(Block.around(block.center(), width, depth, top - bottom), bottom)
}

// Two boxes at right angles, which stand for something round.
fn cross(block: Block, length: Int, breadth: Int, top: Int, bottom: Int = 0) -> List<Cover> {
  [slab(block, length, breadth, top, bottom), slab(block, breadth, length, top, bottom)]
}

fn hedge(block: Block, precision: Precision) -> List<Cover> {
  leaves = block.widened(6 - fixtures.hedge_inset)
  match precision {
    :rough => [:box(leaves, 0)]
    :close => [:box(Block { ..leaves, top: leaves.top + 10 }, -5)]  // They bulge up and down too.
  }
}

// The square in the middle fills out the cross, which makes a rounder shape.
fn trampoline(block: Block) -> List<Cover> {
  cross(block, length: block.width() - 20, breadth: 170, top: block.top)
    + [slab(block, width: 310, depth: 310, top: block.top)]
}

// A pitched roof is taken as steps. Each is this many percent as broad as the building.
data Step { percent: Int, top: Int }

fn ten_steps(eaves: Int, ridge: Int) -> List<Step> {
  List.filled_by(10, step => Step {
    percent: 100 - 10 * step,
    top: eaves + (ridge - eaves) * step / 10,
  })
}

// These two go with the functions of the same names in solids.stet.
fn eaves_on(block: Block, steps: [Step]) -> List<Cover> {
  steps.map(step => slab(block, block.width(), block.depth() * step.percent / 100, step.top))
}

fn gable_on(block: Block, steps: [Step]) -> List<Cover> {
  steps.map(step => slab(block, block.width() * step.percent / 100, block.depth(), step.top))
}

fn shed(block: Block, precision: Precision) -> List<Cover> {
  eaves = fixtures.shed_eaves
  steps: List<Step> = match precision {
    :rough => [
      Step { percent: 100, top: eaves + 5 },
      Step { percent: 67, top: eaves + 27 },
      Step { percent: 33, top: eaves + 46 },
    ]
    :close => ten_steps(eaves + 3, block.top)
  }

  eaves_on(block, steps)
}

fn greenhouse(block: Block, precision: Precision) -> List<Cover> {
  eaves = fixtures.greenhouse_eaves
  steps: List<Step> = match precision {
    :rough => [
      Step { percent: 100, top: eaves + 8 },
      Step { percent: 67, top: eaves + 35 },
      Step { percent: 33, top: eaves + 60 },
    ]
    :close => ten_steps(eaves + 3, block.top)
  }

  gable_on(block, steps)
}

fn doghouse(block: Block, precision: Precision) -> List<Cover> {
  eaves = fixtures.doghouse_eaves
  steps: List<Step> = match precision {
    :rough => [Step { percent: 100, top: eaves + 3 }, Step { percent: 37, top: eaves + 34 }]
    :close => ten_steps(eaves + 2, block.top)
  }

  gable_on(block, steps)
}

// The rough shape takes both pools as one oval, and the close one counts their outlines.
fn pond(block: Block, precision: Precision) -> List<Cover> {
  (large, small) = fixtures.pools(block)
  match precision {
    :rough => [
      slab(block, width: block.width() - 10, depth: 80, top: 1),
      slab(block, width: 190, depth: 150, top: 1),
      slab(block, width: 90, depth: block.depth() - 10, top: 1),
    ]
    :close => [large, small].map(pool => Cover.puddle(pool.center, pool.radius + 2))
  }
}

// The plants hide little more than their soil does.
fn bed(block: Block, height: Int) -> List<Cover> { [:box(Block { ..block, top: height }, 0)] }

// A lone square stands for a disc that's a little wider than it.
fn birdbath(block: Block) -> List<Cover> {
  foot = 2 * fixtures.birdbath_foot_radius - 7
  stem = 2 * fixtures.birdbath_stem_radius - 6
  bowl = 2 * fixtures.birdbath_bowl_radius
  (top, bottom) = (block.top, block.top - 6)
  [slab(block, foot, foot, top: 1), slab(block, stem, stem, top)]
    + cross(block, length: bowl - 6, breadth: 40, top: top, bottom: bottom)
    + [slab(block, bowl - 26, bowl - 26, top, bottom)]
}

fn barrel(block: Block) -> List<Cover> {
  cross(block, length: 2 * fixtures.barrel_radius - 4, breadth: 44, top: block.top)
}

pub fn of_tree(tree: Tree) -> List<Cover> {
  [:disc(project(tree.crown), 0.96 * F64(tree.radius) * view.scale), :box(tree.trunk(), 0)]
}

pub fn of_labels(placed: Labels) -> List<Cover> {
  var covers = placed.numbers.map(number => Cover.disc(number.center, number.width / 2.0))
    + (placed.exits + [placed.tree]).map(patch => Cover.sign(patch))
  if placed.leader is some(line) { covers.push(:pointer(line)) }
  covers
}

pub fn of_thing(find: Find, precision: Precision) -> List<Cover> {
  middle = labels.resting_on(project(find.arc.to)).center
  match precision {
    :rough => [:disc(middle, 16.0)]
    :close => discs_of(find.loss.belonging)
      .map(((x, y, radius)) => Cover.disc(middle.plus(F64(x), F64(y)), F64(radius)))
  }
}

// Three discs that make up a belonging on the map, with its white edge. Each has an offset from the
// middle and a radius, in pixels.
table discs_of(belonging: Belonging) -> [(Int, Int, Int); 3] {
  :sandal    => [(0, -10, 13), (1, 0, 12), (1, 13, 10)]
  :retainer  => [(-9, 3, 12), (0, -2, 15), (8, 2, 13)]
  :astronaut => [(2, -7, 15), (-12, 3, 6), (0, 13, 11)]
  :glasses   => [(-11, 4, 12), (11, 4, 11), (11, -10, 5)]
  :recorder  => [(12, -12, 8), (0, 0, 8), (-12, 12, 9)]
  :rabbit    => [(-4, -14, 8), (10, -12, 8), (0, 8, 15)]
  :key       => [(-10, 0, 13), (10, 2, 9), (14, 2, 8)]
  :mitten    => [(2, -9, 13), (-12, -2, 7), (1, 9, 14)]
  :dinosaur  => [(-13, -2, 9), (0, 1, 16), (17, 2, 6)]
  :watch     => [(0, -15, 8), (0, 0, 14), (0, 15, 8)]
  :radio     => [(-6, -18, 5), (0, -2, 13), (0, 10, 13)]
  :boot      => [(-6, -10, 12), (-4, 8, 13), (9, 12, 10)]
  :cap       => [(-12, 0, 9), (-2, -2, 13), (13, 8, 7)]
  :car       => [(-11, 5, 11), (-2, -2, 13), (12, 6, 10)]
  :medal     => [(-10, -17, 6), (0, -11, 12), (0, 9, 13)]
  :sock      => [(-5, -11, 11), (-4, 4, 12), (10, 13, 9)]
}
