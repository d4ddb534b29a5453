// The flight of a hailstone, or of a sandal: a parabola, with no drag.
import ./space { Block, Point, at }

// Every flight is divided into this many equal ticks, in each of which it goes a few millimeters.
pub const ticks = 6400
pub type Tick = Int where 0 <= it <= ticks

const span_ticks = 100
const spans = ticks / span_ticks

const gravity = 981  // cm/s²

// A 2 cm hailstone falls at about 20 m/s, and a slack mat gives back at most 70% of that.
const fastest_rebound = 1400  // cm/s

// `rise` is how far the middle of the flight is above the straight line between its ends.
pub data Arc { from: Point, to: Point, rise: Size }

// Returns the arc that leaves `from` with this slope, in percent, and reaches `to`, if there is
// one.
pub fn launch(from: Point, to: Point, slope: Int) -> Arc? {
  claim if result is some(arc) { arc.from == from and arc.to == to and leaves_at(arc, slope) }

  climb = from.ground_distance(to) * slope / 100
  Arc { from, to, rise: try Size.of((climb - (to.z - from.z)) / 4) }
}

// How far the stone would climb during its flight if there were no gravity.
fn Arc.climb(self) -> Int { @to.z - @from.z + 4 * @rise }

// Whether hail could rebound this fast, and is falling at 45 degrees or more when it lands.
pub fn Arc.is_believable(self) -> Bool {
  claim result == (is_within_rebound(self) and lands_steeply(self))

  @could_cover((@to.x - @from.x).pow(2) + (@to.y - @from.y).pow(2))
}

// The same, with the distance rounded down, which lets through an arc that's just over a limit. The
// search tries hollows by this, and making it exact would give one seed in 70 a different card.
pub fn Arc.is_roughly_believable(self) -> Bool { @could_cover(@from.ground_distance(@to).pow(2)) }

fn Arc.could_cover(self, reach_squared: Int) -> Bool {
  fall = 8 * @rise - @climb()

  // The square of the flight's time is 8 * rise / gravity.
  is_slow_enough = gravity * (reach_squared + @climb().pow(2)) <= 8 * @rise * fastest_rebound.pow(2)
  fall > 0 and 0 < reach_squared <= fall.pow(2) and is_slow_enough
}

// Where the stone really is, as the claims see it. x and y are multiplied by `ticks`, and z by its
// square. These share nothing with the code, and `obeys_newton` shows that they describe a flight.
pub spec fn true_x(arc: Arc, tick: Int) -> Int { arc.from.x * (ticks - tick) + arc.to.x * tick }

pub spec fn true_y(arc: Arc, tick: Int) -> Int { arc.from.y * (ticks - tick) + arc.to.y * tick }

pub spec fn true_z(arc: Arc, tick: Int) -> Int {
  (arc.from.z * (ticks - tick) + arc.to.z * tick) * ticks
    + arc.rise * (ticks * ticks)
    - arc.rise * (2 * tick - ticks) * (2 * tick - ticks)
}

// Only one path has these two ends, keeps its pace over the ground, and is pulled down this much
// in every tick.
pub proof fn obeys_newton(arc: Arc, tick: Tick) {
  claim true_x(arc, 0) == arc.from.x * ticks and true_x(arc, ticks) == arc.to.x * ticks
  claim true_y(arc, 0) == arc.from.y * ticks and true_y(arc, ticks) == arc.to.y * ticks
  claim true_z(arc, 0) == arc.from.z * ticks * ticks
  claim true_z(arc, ticks) == arc.to.z * ticks * ticks
  claim true_x(arc, tick + 1) - true_x(arc, tick) == true_x(arc, tick) - true_x(arc, tick - 1)
  claim true_y(arc, tick + 1) - true_y(arc, tick) == true_y(arc, tick) - true_y(arc, tick - 1)
  claim true_z(arc, tick + 1) - true_z(arc, tick)
    == true_z(arc, tick) - true_z(arc, tick - 1) - 8 * arc.rise
}

// How far the stone would rise in a whole flight, if it kept the speed that it has at this tick.
pub spec fn upward_pace(arc: Arc, tick: Int) -> Int {
  (true_z(arc, tick + 1) - true_z(arc, tick - 1)) / (2 * ticks)
}

pub spec fn squared_reach(arc: Arc) -> Int {
  (arc.to.x - arc.from.x) * (arc.to.x - arc.from.x)
    + (arc.to.y - arc.from.y) * (arc.to.y - arc.from.y)
}

// Whether it leaves with this slope, in percent, to within 4 cm over its reach in whole
// centimeters.
pub spec fn leaves_at(arc: Arc, slope: Int) -> Bool {
  reach = arc.from.ground_distance(arc.to)
  (100 * upward_pace(arc, 0) - reach * slope).abs() < 400
}

// Whether it leaves at 14 m/s at most. A pull of 8 * rise in a flight is 981 cm/s², which gives the
// flight's time.
pub spec fn is_within_rebound(arc: Arc) -> Bool {
  981 * (squared_reach(arc) + upward_pace(arc, 0) * upward_pace(arc, 0))
    <= 1400 * 1400 * 8 * arc.rise
}

// Whether it gets somewhere, and is coming down at 45 degrees or more when it does.
pub spec fn lands_steeply(arc: Arc) -> Bool {
  upward_pace(arc, ticks) < 0
    and 0 < squared_reach(arc) <= upward_pace(arc, ticks) * upward_pace(arc, ticks)
}

// These three are exact: x and y are multiplied by `ticks`, and z by its square.
fn Arc.scaled_x(self, tick: Tick) -> Int {
  claim result == true_x(self, tick)

  @from.x * ticks + (@to.x - @from.x) * tick
}

fn Arc.scaled_y(self, tick: Tick) -> Int {
  claim result == true_y(self, tick)

  @from.y * ticks + (@to.y - @from.y) * tick
}

fn Arc.scaled_z(self, tick: Tick) -> Int {
  claim result == true_z(self, tick)

  (@from.z * ticks + (@to.z - @from.z) * tick) * ticks + 4 * @rise * tick * (ticks - tick)
}

// Whether the point is less than a centimeter from the stone, along each axis.
pub spec fn is_at(arc: Arc, tick: Int, point: Point) -> Bool {
  (point.x * ticks - true_x(arc, tick)).abs() < ticks
    and (point.y * ticks - true_y(arc, tick)).abs() < ticks
    and (point.z * ticks * ticks - true_z(arc, tick)).abs() < ticks * ticks
}

pub fn Arc.position(self, tick: Tick) -> Point {
  claim is_at(self, tick, result)
  claim if tick == 0 { result == @from }
  claim if tick == ticks { result == @to }

  at(@scaled_x(tick) / ticks, @scaled_y(tick) / ticks, @scaled_z(tick) / (ticks * ticks))
}

// Whether the stone is over the block's ground, and below its top.
spec fn is_inside(arc: Arc, tick: Tick, block: Block) -> Bool {
  block.left * ticks <= true_x(arc, tick) <= block.right * ticks
    and block.far * ticks <= true_y(arc, tick) <= block.near * ticks
    and true_z(arc, tick) < block.top * ticks * ticks
}

pub spec fn never_hits(arc: Arc, block: Block) -> Bool {
  every tick in 0..=ticks { not is_inside(arc, tick, block) }
}

// Whether both ends of one span of the flight are past the same face of the block. An arc never
// sags, so the rest of the span is past that face too.
spec fn ends_are_past(arc: Arc, span: Int, block: Block) -> Bool {
  (first, last) = (span * span_ticks, (span + 1) * span_ticks)
  max(true_x(arc, first), true_x(arc, last)) < block.left * ticks
    or min(true_x(arc, first), true_x(arc, last)) > block.right * ticks
    or max(true_y(arc, first), true_y(arc, last)) < block.far * ticks
    or min(true_y(arc, first), true_y(arc, last)) > block.near * ticks
    or min(true_z(arc, first), true_z(arc, last)) >= block.top * ticks * ticks
}

fn Arc.span_misses(self, span: Int, block: Block) -> Bool {
  require 0 <= span < spans
  claim result == ends_are_past(self, span, block)

  (first, last) = (span * span_ticks, (span + 1) * span_ticks)
  max(@scaled_x(first), @scaled_x(last)) < block.left * ticks
    or min(@scaled_x(first), @scaled_x(last)) > block.right * ticks
    or max(@scaled_y(first), @scaled_y(last)) < block.far * ticks
    or min(@scaled_y(first), @scaled_y(last)) > block.near * ticks
    or min(@scaled_z(first), @scaled_z(last)) >= block.top * ticks * ticks
}

// This may refuse a very near miss, but it can't overlook even the thinnest fence.
pub fn Arc.clears(self, block: Block) -> Bool {
  claim if result { never_hits(self, block) }

  for span in 0..spans {
    // The loop only looks at each span's ends, and `span_covers` fills in the ticks between them.
    invariant every done in 0..span { ends_are_past(self, done, block) }

    if not @span_misses(span, block) { return false }
  }

  prove every tick in 0..=ticks { not is_inside(self, tick, block) } by {
    span_covers(self, min(tick / span_ticks, spans - 1), tick, block)
  }

  true
}

proof fn span_covers(arc: Arc, span: Int, tick: Tick, block: Block) {
  require 0 <= span < spans and span * span_ticks <= tick <= (span + 1) * span_ticks
  claim if ends_are_past(arc, span, block) { not is_inside(arc, tick, block) }

  never_sags(arc, span * span_ticks, tick, (span + 1) * span_ticks)
}

proof fn never_sags(arc: Arc, first: Tick, tick: Tick, last: Tick) {
  require first <= tick <= last
  claim true_z(arc, tick) >= min(true_z(arc, first), true_z(arc, last))

  spec climb = arc.to.z - arc.from.z + 4 * arc.rise
  spec early_slope = climb * ticks - 4 * arc.rise * (first + tick)
  spec late_slope = climb * ticks - 4 * arc.rise * (tick + last)

  // These are the average slopes before the tick,
  prove true_z(arc, tick) - true_z(arc, first) == (tick - first) * early_slope

  // and after it.
  prove true_z(arc, last) - true_z(arc, tick) == (last - tick) * late_slope

  // The slope only falls, so the stone either rose to get here or falls from here.
  prove early_slope >= late_slope
  prove if early_slope >= 0 { (tick - first) * early_slope >= 0 }
  prove if late_slope <= 0 { (last - tick) * late_slope <= 0 }
}
