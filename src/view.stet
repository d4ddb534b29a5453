// How the map sees the garden: from above the lane, a little to the right, with no perspective.
import ./space { Block, Point }
import ./svg { Pixel, xy }

pub const corner = xy(30.0, 142.0)
pub const width = 1140.0
pub const height = 790.0

// About how many pixels a centimeter takes, across a ball such as the tree's crown.
pub const scale = 0.45

pub fn project(point: Point) -> Pixel {
  (x, y, z) = (F64(point.x), F64(point.y), F64(point.z))
  xy(505.0 + 0.40 * x - 0.20 * y, 455.0 + 0.07 * x + 0.24 * y - 0.38 * z)
}

// Moving this way doesn't move a point on the card, since it's straight toward the reader.
const toward_reader = (1.0, 2.0, 0.55 / 0.38)

// Returns how far from the point, toward the reader, the line of sight enters and leaves the block.
fn passage(block: Block, point: Point) -> (F64, F64)? {
  (x, y, z) = toward_reader
  enters = max(max(F64(block.left - point.x) / x, F64(block.far - point.y) / y), F64(-point.z) / z)
  leaves = min(
    min(F64(block.right - point.x) / x, F64(block.near - point.y) / y),
    F64(block.top - point.z) / z,
  )
  if enters < leaves { (enters, leaves) } else { none }
}

pub fn hides(block: Block, point: Point) -> Bool {
  passage(block, point) is some((_, leaves)) and leaves > 0.0
}

// Whether the point is drawn within the block's outline, either in front of it or behind.
pub fn lines_up(block: Block, point: Point) -> Bool { passage(block, point) is not none }

pub fn is_in_frame(pixel: Pixel, margin: F64) -> Bool {
  margin <= pixel.x - corner.x <= width - margin and margin <= pixel.y - corner.y <= height - margin
}

fn is_behind(block: Block, other: Block) -> Bool {
  (block.right <= other.left and block.far < other.near)
    or (block.near <= other.far and block.left < other.right)
}

// Returns the positions of blocks that don't overlap, in an order that paints the nearer ones last.
pub fn back_to_front(blocks: [Block]) -> List<Int> {
  var waiting = List.filled_by(blocks.size, index => Int(index)), order = List<Int>()
  while not waiting.is_empty() {
    next =
      waiting.find_where(one => not waiting.any(other => is_behind(blocks[other], blocks[one])))
    order.push(waiting.remove(next else panic("separate blocks can't hide each other in a ring")))
  }

  order
}

// The tests of the picture all measure it by `project`, so this pins that down.
test "a meter to the right, toward the lane or upward goes that way on the card" {
  origin = project(space.at(0, 0))
  expect project(space.at(100, 0)).distance(origin.plus(40.0, 7.0)) < 0.001
  expect project(space.at(0, 100)).distance(origin.plus(-20.0, 24.0)) < 0.001
  expect project(space.at(0, 0, 100)).distance(origin.plus(0.0, -38.0)) < 0.001
}

test "a long fence is painted after what's behind it, wherever its middle is" {
  fence = Block.around(space.at(0, 0), 4000, 8, 100)
  (behind, in_front) = (space.at(1500, -200), space.at(-1500, 200))
  expect back_to_front([
    Block.around(in_front, 90, 90, 90),
    fence,
    Block.around(behind, 90, 90, 90),
  ]) == [2, 1, 0]
}

test "a shed hides what's behind it, but not what's on it, beside it or in front" {
  shed = Block.around(space.at(0, 0), 200, 200, 200)
  expect hides(shed, space.at(-50, -200))
  expect not hides(
    shed,
    each(space.at(0, 0, 200), space.at(300, 0), space.at(0, 150), space.at(-250, -500)),
  )
  expect lines_up(shed, space.at(50, 150, 150)) and not lines_up(shed, space.at(300, 0))
}
