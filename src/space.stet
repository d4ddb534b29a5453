// Places in the garden, in centimeters. x runs along the backs of the houses, y runs away from them
// down the garden, and z is up.

pub data Point { x: Int, y: Int, z: Int }

pub fn at(x: Int, y: Int, z: Int = 0) -> Point { Point { x, y, z } }

pub fn Point.plus(self, x: Int, y: Int, z: Int = 0) -> Point { at(@x + x, @y + y, @z + z) }

pub spec fn squared_distance(one: Point, other: Point) -> Int {
  (x, y, z) = (other.x - one.x, other.y - one.y, other.z - one.z)
  x * x + y * y + z * z
}

pub fn Point.distance(self, other: Point) -> Int {
  claim result >= 0
    and result * result <= squared_distance(self, other) < (result + 1) * (result + 1)

  ((other.x - @x).pow(2) + (other.y - @y).pow(2) + (other.z - @z).pow(2)).isqrt()
}

pub fn Point.ground_distance(self, other: Point) -> Int {
  spec squared = (other.x - @x) * (other.x - @x) + (other.y - @y) * (other.y - @y)
  claim result >= 0 and result * result <= squared < (result + 1) * (result + 1)

  @distance(at(other.x, other.y, @z))
}

// Returns the direction to `other` along the ground, in degrees from the x axis toward the y axis.
pub fn Point.bearing(self, other: Point) -> F64 {
  F64(other.y - @y).atan2(F64(other.x - @x)).to_degrees()
}

// Returns the shorter turn from one bearing to another, from -180 to 180 degrees.
pub fn turn(from: F64, to: F64) -> F64 { to - from - 360.0 * ((to - from) / 360.0).round() }

// Returns evenly spaced points from one end up to the other, which is left out.
pub fn spaced(from: Point, to: Point, spacing: Int) -> List<Point> {
  count = from.distance(to).ceil_div(spacing)
  (x, y, z) = (to.x - from.x, to.y - from.y, to.z - from.z)
  List.filled_by(count, step => from.plus(x * step / count, y * step / count, z * step / count))
}

pub fn spaced_around(corners: [Point], spacing: Int) -> List<Point> {
  var edge = List<Point>()
  for index, corner in corners {
    edge += spaced(corner, corners[(index + 1) % corners.size], spacing)
  }

  edge
}

// The room that something takes up, from the ground to its top. `far` is the side with the least y.
pub data Block { left: Int, right: Int, far: Int, near: Int, top: Int }

pub fn Block.around(center: Point, width: Int, depth: Int, top: Int) -> Block {
  corner = center.plus(-width / 2, -depth / 2)
  Block { left: corner.x, right: corner.x + width, far: corner.y, near: corner.y + depth, top }
}

pub fn Block.center(self, z: Int = 0) -> Point { at((@left + @right) / 2, (@far + @near) / 2, z) }

pub fn Block.width(self) -> Int { @right - @left }

pub fn Block.depth(self) -> Int { @near - @far }

pub fn Block.widened(self, by: Int) -> Block {
  Block { left: @left - by, right: @right + by, far: @far - by, near: @near + by, top: @top }
}

// Blocks that only touch don't overlap.
pub fn Block.overlaps(self, other: Block) -> Bool {
  @left < other.right and other.left < @right and @far < other.near and other.far < @near
}

expect at(0, 0, 0).distance(at(2, 3, 6)) == 7 and at(0, 0, 0).ground_distance(at(3, 4, 9)) == 5
expect turn(170.0, -170.0) == 20.0 and turn(10.0, -10.0) == -20.0

test "blocks overlap only if they share ground" {
  shed = Block.around(at(0, 0), 200, 100, 200)
  expect shed.overlaps(Block.around(at(199, 99), 200, 100, 10))
  expect not shed.overlaps(Block.around(each(at(200, 0), at(0, -100)), 200, 100, 10))
}
