// Rule 5 in NOTES.md, between an arc and the garden: a bounce can be right, and still be hidden.
// These are asked of each garden and each try for a hollow, so they're frozen (see search.stet).
import ./garden { Garden }
import ./space { Block, Point }
import ./tracing { Track }
import ./view { project }

// How far an arc keeps from the frame, and from a crown that doesn't stop it, in pixels.
pub const frame_margin = 45.0
pub const crown_margin = 26.0

// A first look at a garden: whether the mat, the foot of the tree and two points of each exit can
// be seen, and the tree covers nothing.
pub fn is_open(yard: Garden) -> Bool {
  rim = [(-210, 0), (-150, 150), (0, 210), (150, 150), (210, 0), (150, -150)]
  landmarks = rim.map(((x, y)) => yard.mat.plus(x, y))
    + yard.exits.map(exit => exit.gap.center(60))
    + yard.exits.map(exit => exit.beyond(185))
    + [yard.tree.block().center()]
  furniture = yard.fixtures
    .filter(fixture => fixture.kind.stands_free())
    .map(fixture => fixture.block.center(fixture.block.top / 2))
  sapling = project(yard.tree.back_then().crown)
  landmarks.all(point => not is_hidden(point, yard) and not is_against_crown(point, yard, 20.0))
    and furniture.all(
      point => not is_against_crown(point, yard, 40.0) and project(point).distance(sapling) > 70.0
    )
}

// An arc has to be wide enough to look like one. Only the stopped one may touch the tree, even on
// paper, and it has to stop near the crown's edge, or it would seem to pass in front.
pub fn is_in_view(track: Track, yard: Garden) -> Bool {
  margin = if track.is_stopped { -30.0 } else { crown_margin }
  trunk = [40, 130, 220].map(z => project(yard.tree.block().center(z)))
  (track.end.x - track.dots[0].x).abs() >= 75.0
    and not trunk.any(pixel => track.comes_within(34.0, pixel))
    and not is_across_building(track, yard)
    and track.dots.all(dot => view.is_in_frame(dot, frame_margin))
    and track.points.all(
      point => not is_hidden(point, yard) and not is_against_crown(point, yard, margin)
    )
}

// An arc that's drawn across an outbuilding looks as if it went through, unless it ends there.
fn is_across_building(track: Track, yard: Garden) -> Bool {
  landing = Block.around(track.points[track.points.size - 1], 2, 2, 0)
  yard.fixtures.any(fixture => {
    fixture.kind is :shed | :greenhouse | :doghouse
      and not fixture.block.overlaps(landing)
      and track.points.any(point => view.lines_up(fixture.block, point))
  })
}

pub fn is_hidden(point: Point, yard: Garden) -> Bool {
  yard.fixtures.any(fixture => view.hides(fixture.block, point))
}

// Whether a point is drawn over the tree's crown, or within a margin of it.
pub fn is_against_crown(point: Point, yard: Garden, margin: F64) -> Bool {
  project(point).distance(project(yard.tree.crown)) < F64(yard.tree.radius) * view.scale + margin
}
