// What a reader can make out on the map. A bounce can be right, and still be hidden or tangled.
import ./family { Loss }
import ./flight { Arc }
import ./garden { Exit, Garden }
import ./plan { Bounce, Plan }
import ./solids
import ./space { Block, Point }
import ./svg { Pixel }
import ./view { project }

const dot_spacing = 12.0

pub const hollow_radius = 30  // cm

// A dot's radius and the two white edges come to 5.55 pixels, and this leaves a hair between them.
const hollow_margin = 6.0

// An arc as it's drawn: evenly spaced dots, as far as a stone gets today.
pub data Track { loss: Loss, dots: List<Pixel>, points: List<Point>, end: Pixel, is_stopped: Bool }

spec fn is_on_arc(arc: Arc, point: Point, last_tick: Int) -> Bool {
  any tick in 0..=last_tick { flight.is_at(arc, tick, point) }
}

pub fn Track.new(loss: Loss, arc: Arc, yard: Garden) -> Track {
  spec final_tick = plan.strike(arc, yard.tree) else flight.ticks
  claim result.is_stopped == (plan.strike(arc, yard.tree) is not none)
  claim identical(result.end, project(arc.position(final_tick)))
  claim every point in result.points { is_on_arc(arc, point, final_tick) }
  claim result.points.size == result.dots.size + 1 and result.points[0] == arc.from
  claim every index, dot in result.dots { identical(dot, project(result.points[index])) }

  prove flight.is_at(arc, 0, arc.from)
  stop = plan.strike(arc, yard.tree)
  last_tick = stop else flight.ticks
  var points: List<Point> = [arc.from], dots: List<Pixel> = [project(arc.from)]
  for tick in 0..=last_tick by 8 {
    point = arc.position(tick)
    if project(point).distance(dots[dots.size - 1]) >= dot_spacing {
      points.push(point)
      dots.push(project(point))
    }
  }

  points.push(arc.position(last_tick))
  end = project(arc.position(last_tick))
  Track { loss, dots, points, end, is_stopped: stop is not none }
}

// One for each find, and then the one that the tree stops.
pub fn tracks(made: Plan) -> List<Track> {
  made.bounces().map(bounce => Track(bounce.loss, bounce.arc, made.garden))
}

fn is_hidden(point: Point, yard: Garden) -> Bool {
  yard.fixtures.any(fixture => view.hides(fixture.block, point))
}

// Whether a point is drawn over the tree's crown, or within a margin of it.
fn is_against_crown(point: Point, yard: Garden, margin: F64) -> Bool {
  project(point).distance(project(yard.tree.crown)) < F64(yard.tree.radius) * view.scale + margin
}

// A first look at a garden: whether the mat, the foot of the tree and two points of each exit can
// be seen, and the tree covers nothing.
pub fn is_open(yard: Garden) -> Bool {
  rim = [(-210, 0), (-150, 150), (0, 210), (150, 150), (210, 0), (150, -150)]
  landmarks = rim.map(((x, y)) => yard.mat.plus(x, y))
    + yard.exits.map(exit => exit.gap.center(60))
    + yard.exits.map(exit => exit.beyond(185))
    + [yard.tree.block().center()]
  furniture = yard.fixtures
    .filter(fixture => fixture.kind.stands_free())
    .map(fixture => fixture.block.center(fixture.block.top / 2))
  sapling = project(yard.tree.back_then().crown)
  landmarks.all(point => not is_hidden(point, yard) and not is_against_crown(point, yard, 20.0))
    and furniture.all(
      point => not is_against_crown(point, yard, 40.0) and project(point).distance(sapling) > 70.0
    )
}

// What has to show of an exit: the middle of its gap, and the edge of its arrow from there on out.
pub fn way_out(exit: Exit) -> List<Point> {
  space.spaced_around(exit.arrow(inside: 0), 5) + [exit.gap.center(60)]
}

// How far from its middle a lost thing's drawing can reach, in pixels.
const thing_radius = 35.0

// Whether each exit is clear of the furniture, the tree as it is and as it was, and the lost things
// that are drawn around these pixels. Only the fence and the hedge may hide some of it.
pub fn shows_exits(yard: Garden, things: [Pixel]) -> Bool {
  furniture = yard.fixtures.filter(fixture => fixture.kind.stands_free())
  blocks =
    furniture.map(fixture => fixture.block) + [yard.tree.trunk(), yard.tree.back_then().block()]
  yard.exits.flat_map(way_out).all(point => {
    // The margins keep a corner from getting in between two points. A pond has no height, but still
    // covers the ground that it's on.
    not blocks.any(block => view.hides(Block { ..block.widened(5), top: max(block.top, 1) }, point))
      and not is_against_crown(point, yard, 3.0)
      and things.all(thing => thing.distance(project(point)) >= thing_radius)
  })
}

// An arc that's drawn across an outbuilding looks as if it went through, unless it ends there.
fn Track.seems_to_pierce(self, yard: Garden) -> Bool {
  landing = Block.around(@points[@points.size - 1], 2, 2, 0)
  yard.fixtures.any(fixture => {
    fixture.kind is :shed | :greenhouse | :doghouse
      and not fixture.block.overlaps(landing)
      and @points.any(point => view.lines_up(fixture.block, point))
  })
}

// An arc has to be wide enough to look like one. Only the stopped one may touch the tree, even on
// paper, and it has to stop near the crown's edge, or it would seem to pass in front.
pub fn Track.is_in_view(self, yard: Garden) -> Bool {
  margin = if @is_stopped { -30.0 } else { 26.0 }
  trunk = [40, 130, 220].map(z => project(yard.tree.block().center(z)))
  (@end.x - @dots[0].x).abs() >= 75.0
    and not trunk.any(pixel => @comes_within(34.0, pixel))
    and not @seems_to_pierce(yard)
    and @dots.all(dot => view.is_in_frame(dot, 45.0))
    and @points.all(
      point => not is_hidden(point, yard) and not is_against_crown(point, yard, margin)
    )
}

// A quick look at a landing spot, to save trying arcs that `is_in_view` would refuse for it.
pub fn could_end_at(spot: Point, yard: Garden) -> Bool {
  view.is_in_frame(project(spot), 45.0)
    and not is_hidden(spot, yard)
    and not is_against_crown(spot, yard, 26.0)
}

pub fn Track.comes_within(self, distance: F64, pixel: Pixel) -> Bool {
  @dots.any(dot => dot.distance(pixel) < distance)
}

// Whether two arcs from one hollow change places within their first dots. This steers the search,
// but misses a few crossings, which `can_follow_arcs` then refuses.
fn Track.swaps_sides(self, other: Track, dot_count: Int) -> Bool {
  start = @dots[0]
  var sides = Set<Bool>()
  for index in 1..=dot_count {
    (mine, some(theirs)) = (@dots[index], other.dots.get(index)) else break
    sides.add((mine.x - start.x) * (theirs.y - start.y) > (mine.y - start.y) * (theirs.x - start.x))
  }

  sides.size > 1
}

// Two arcs from one hollow start together, but have to part early and stay apart.
fn Track.crowds(self, other: Track) -> Bool {
  parting = @dots.find_where(dot => not other.comes_within(16.0, dot)) else return true
  allowed = if @points[0] == other.points[0] { @dots.size * 2 / 5 } else { 0 }
  parting > allowed
    or @swaps_sides(other, parting)
    or @dots[parting..].any(dot => other.comes_within(15.0, dot))
    or @comes_within(55.0, other.end)
}

pub fn Track.tangles_with(self, other: Track) -> Bool { @crowds(other) or other.crowds(self) }

// A quick guess at whether one hollow's arcs would tangle with each other, or with those that are
// drawn. It looks at a few points of each flight, where a track looks at hundreds.
pub fn seem_to_tangle(bounces: [Bounce], drawn: [Track]) -> Bool {
  sketches = bounces.map(
    bounce => List.filled_by(33, step => project(bounce.arc.position(flight.ticks * step / 32)))
  )
  if sketches is [first, second] {
    // These stand for what `crowds` asks. The second arc may be the tree's, which is cut short.
    parted = first[11..].all(pixel => second.all(other => other.distance(pixel) > 18.0))
      and second[8..].all(pixel => first.all(other => other.distance(pixel) > 15.0))
    if not parted or second.any(pixel => pixel.distance(first[32]) < 55.0) { return true }
  }

  drawn.any(track => sketches.any(sketch => sketch.any(pixel => track.comes_within(15.0, pixel))))
}

// A hollow is too small for an arc to cross it without a dot near its edge.
fn Track.touches_hollow(self, center: Point) -> Bool {
  solids.disc_edge(center, hollow_radius).any(pixel => @comes_within(hollow_margin, pixel))
}

// The straight steps from each dot to the next, and on to the end.
fn Track.steps(self) -> List<(Pixel, Pixel)> {
  List.filled_by(@dots.size, index => (@dots[index], @dots.get(index + 1) else @end))
}

// Whether a step has one end on each side of the line that another step is on.
fn straddles(step: (Pixel, Pixel), other: (Pixel, Pixel)) -> Bool {
  (from, to) = other
  sides = [step.0, step.1].map(
    end => (to.x - from.x) * (end.y - from.y) - (to.y - from.y) * (end.x - from.x)
  )
  (sides[0] > 0.0) != (sides[1] > 0.0)
}

// Whether this arc crosses the other, after it has been more than a pixel away from it.
fn Track.parts_and_crosses(self, other: Track) -> Bool {
  theirs = other.steps()
  parting = @dots.find_where(
    dot => theirs.all(((from, to)) => dot.distance_to_line(from, to) > 1.0)
  ) else return false
  @steps()[parting..]
    .any(mine => theirs.any(step => straddles(mine, step) and straddles(step, mine)))
}

// Rule 8 in NOTES.md.
pub fn can_follow_arcs(made: Plan) -> Bool {
  drawn = tracks(made)
  for index, track in drawn {
    for child, hollow in made.hollows {
      center = hollow.seat.on(made.garden.mat)
      if child != track.loss.child and track.touches_hollow(center) { return false }
    }

    for other in drawn[..index] {
      if track.parts_and_crosses(other) or other.parts_and_crosses(track) { return false }
    }
  }

  true
}
