// Lays out the backyard, and the neighbors' on either side of it.
import random { Rng }
import ./dice
import ./family { Family }
import ./space { Block, Point, at }
import ./view

// The family's own yard runs from (0, 0) to here. Behind it is a lane.
pub const yard_width = 1100
pub const yard_depth = 1300

pub const mat_radius = 180
pub const trunk_radius = 17
const gap_width = 150

// A width of 0 means that it's built to fit. `place` says where a thing is if it lands there.
pub table Kind | width: Int | depth: Int | top: Int | place: Str? {
  house        | 0          | 480        | 530      | none
  gutter       | 0          | 24         | 275      | "in the gutter"
  fence        | 0          | 8          | 115      | none
  hedge        | 0          | 90         | 135      | "in the hedge"
  trampoline   | 430        | 430        | 85       | none
  shed         | 250        | 200        | 250      | "on the shed"
  greenhouse   | 200        | 260        | 230      | "on the greenhouse"
  pond         | 270        | 210        | 0        | "in the pond"
  cabbages     | 260        | 170        | 40       | "in the cabbages"
  flowers      | 240        | 110        | 50       | "in the tulips"
  birdbath     | 100        | 100        | 90       | "in the birdbath"
  barrel       | 90         | 90         | 110      | "in the rain barrel"
  doghouse     | 110        | 130        | 115      | "on the doghouse"
}

pub fn Kind.stands_free(self) -> Bool { @width > 0 }

// `look` chooses among a kind's colors and shapes.
pub data Fixture { kind: Kind, block: Block, look: Size = 0 }

pub fn Fixture.is_next_door(self) -> Bool { @block.right < 0 or @block.left > yard_width }

// The crown is a ball. `old_height` is how tall the whole tree was when something last cleared it.
pub data Tree { crown: Point, radius: Int, old_height: Int }

pub fn Tree.block(self) -> Block {
  claim result.left == @crown.x - @radius and result.right == @crown.x + @radius
  claim result.far == @crown.y - @radius and result.near == @crown.y + @radius
  claim result.top == @crown.z + @radius

  Block.around(@crown, 2 * @radius, 2 * @radius, @crown.z + @radius)
}

pub fn Tree.trunk(self) -> Block {
  Block.around(@crown, 2 * trunk_radius, 2 * trunk_radius, @crown.z)
}

pub fn Tree.back_then(self) -> Tree {
  claim result.crown.x == @crown.x and result.crown.y == @crown.y
  claim result.crown.z + result.radius == @old_height

  radius = @old_height / 4
  Tree { crown: at(@crown.x, @crown.y, @old_height - radius), radius, old_height: @old_height }
}

// The sides of the yard that have a fence, and which way is out through each.
pub table Side | out_x: Int | out_y: Int {
  left         | -1         | 0
  right        | 1          | 0
  back         | 0          | 1
}

pub data Exit { side: Side, gap: Block, last_used: Int }

// Returns the point that's this far out through the gap, and this far to one side.
pub fn Exit.beyond(self, out: Int, aside: Int = 0) -> Point {
  @gap.center()
    .plus(@side.out_x * out + @side.out_y * aside, @side.out_y * out + @side.out_x * aside)
}

// Returns the corners of the arrow that's painted on the ground, from this far inside the gap.
pub fn Exit.arrow(self, inside: Int) -> List<Point> {
  corners = [(-inside, -24), (95, -24), (95, -62), (185, 0), (95, 62), (95, 24), (-inside, 24)]
  corners.map(((out, aside)) => @beyond(out, aside))
}

// What has to show of an exit: the middle of its gap, and the edge of its arrow from there on out.
pub fn Exit.way_out(self) -> List<Point> {
  space.spaced_around(@arrow(inside: 0), 5) + [@gap.center(60)]
}

pub data Garden {
  fixtures: List<Fixture>,
  mat: Point,  // the middle of the trampoline
  tree: Tree,
  exits: List<Exit>,
}

// Something that stands in a garden.
pub type Feature = fixture(Fixture) | tree(Tree)

fn Feature.block(self) -> Block {
  match self {
    :fixture(fixture) => fixture.block
    :tree(tree) => tree.block()
  }
}

// Returns the fixtures and the tree, in the order that they're painted.
pub fn Garden.back_to_front(self) -> List<Feature> {
  features = @fixtures.map(fixture => Feature.fixture(fixture)) + [Feature.tree(@tree)]
  view.back_to_front(features.map(feature => feature.block())).map(index => features[index])
}

pub fn imagine(edit rng: Rng, family: Family) -> Garden {
  mat = at(rng.between(440, 660), rng.between(520, 760), Kind.trampoline.top)
  var garden = Garden {
    fixtures: [Fixture { kind: :trampoline, block: Kind.trampoline.block_at(mat) }],
    mat,
    tree: plant_tree(edit rng),
    exits: [],
  }

  for plot in -1..=1 { garden.build_house(edit rng, plot * yard_width) }
  garden.enclose(edit rng, family)
  garden.furnish(edit rng, family.places())
  garden
}

fn Kind.block_at(self, center: Point) -> Block { Block.around(center, @width, @depth, @top) }

fn plant_tree(edit rng: Rng) -> Tree {
  radius = rng.between(165, 200)
  setback = radius + rng.between(50, 220)
  x = if rng.chance(0.5) { -setback } else { yard_width + setback }
  crown = at(x, rng.between(380, 1040), radius + rng.between(230, 270))
  Tree { crown, radius, old_height: rng.between(160, 185) }
}

fn Garden.build_house(edit self, edit rng: Rng, plot_left: Int) {
  (left, right) = (plot_left + rng.between(60, 170), plot_left + yard_width - rng.between(90, 240))
  house = Block { left, right, far: -Kind.house.depth, near: 0, top: Kind.house.top }
  gutter = Block { left, right, far: 0, near: Kind.gutter.depth, top: Kind.gutter.top }
  look = rng.below(60)
  @fixtures.push(Fixture { kind: :house, block: house, look })
  @fixtures.push(Fixture { kind: :gutter, block: gutter, look })
}

// Returns a stretch of fence or hedge, between two distances along this side.
fn Side.stretch(self, kind: Kind, from: Int, to: Int) -> Fixture {
  half = kind.depth / 2
  (left, right, far, near) = match self {
    :left => (-half, half, from, to)
    :right => (yard_width - half, yard_width + half, from, to)
    :back => (from, to, yard_depth - half, yard_depth + half)
  }

  Fixture { kind, block: Block { left, right, far, near, top: kind.top } }
}

// Fences the yard, with a gap in two or three sides, and a hedge along part of one.
fn Garden.enclose(edit self, edit rng: Rng, family: Family) {
  hedged_side = dice.pick(edit rng, Side.all)
  gap_count = rng.between(2, 3)
  years_early = dice.shuffled(edit rng, [0, 1, 2, 3, 4, 5, 6])
  for index, side in dice.shuffled(edit rng, Side.all) {
    (start, end) = if side is :back {
      (-yard_width, 3 * yard_width)
    } else {
      (0, yard_depth - Kind.fence.depth / 2)
    }

    split = rng.between(520, 860)
    var fence_end = split
    if side == hedged_side {
      fence_end -= rng.between(340, 460)
      @fixtures.push(side.stretch(:hedge, fence_end, split))
    }

    var resume = split
    if index < gap_count {
      resume += gap_width
      gap = side.stretch(:fence, split, resume).block
      @exits.push(Exit { side, gap, last_used: family.end_of_childhood() - years_early[index] })
    }

    @fixtures.push(side.stretch(:fence, start, fence_end))
    @fixtures.push(side.stretch(:fence, resume, end))
  }
}

// How far furniture may stand from the family's yard, on the left and on the right.
const leftmost = -720
const rightmost = yard_width + 800

// How many pieces are dealt, if the search has this many more to find room for.
table pieces_beside(awaited: Int) -> Size {
  0    => 6
  1    => 5
  2    => 3
  3    => 1
  else => 0
}

// Deals out a shed and five other things, so that each of the three yards gets two. Furniture where
// something is known to be is left for the search to put in.
fn Garden.furnish(edit self, edit rng: Rng, known: [Kind]) {
  extras: List<Kind> = [:greenhouse, :pond, :cabbages, :flowers, :birdbath, :barrel, :doghouse]
  yards = dice.shuffled(edit rng, [(leftmost, 0), (0, yard_width), (yard_width, rightmost)])
  spare = ([Kind.shed] + dice.shuffled(edit rng, extras)).filter(kind => not known.has(kind))
  for index, kind in spare[..pieces_beside(known.count(kind => kind.stands_free()))] {
    (left, right) = yards[index % yards.size]
    if @find_room(edit rng, kind, left, right) is some(block) {
      @fixtures.push(Fixture { kind, block, look: rng.below(60) })
    }
  }
}

// Returns none if the yard is too full, and then it's better off without.
fn Garden.find_room(self, edit rng: Rng, kind: Kind, left: Int, right: Int) -> Block? {
  for _ in 0..40 {
    block = kind.block_between(edit rng, left, right)
    if @has_room_for(block) { return block }
  }

  none
}

fn Kind.block_between(self, edit rng: Rng, left: Int, right: Int) -> Block {
  x = rng.between(left + @width / 2, right - @width / 2)
  @block_at(at(x, rng.between(130, yard_depth - 150 - @depth) + @depth / 2))
}

// Returns some ways to add a piece of furniture, in any of the three yards. There's room for each,
// but they may overlap one another.
pub fn Garden.sites_for(self, edit rng: Rng, kind: Kind) -> List<Fixture> {
  look = rng.below(60)
  List
    .filled_by(300, _ => kind.block_between(edit rng, leftmost, rightmost))
    .filter(block => @has_room_for(block))
    .map(block => Fixture { kind, block, look })
}

pub fn Garden.has_room_for(self, block: Block) -> Bool {
  if @fixtures.any(other => other.block.overlaps(block.widened(55))) { return false }

  // An exit needs space for its sign, and the ground behind the tree can't be seen from the lane.
  reserved = @exits.map(exit => Block.around(exit.beyond(330), 260, 200, 0))
    + @exits.map(exit => exit.gap.widened(190))
    + [@tree.block().widened(30), Block.around(@tree.crown.plus(-260, -520), 340, 520, 0)]
  not reserved.any(other => other.overlaps(block))
}
