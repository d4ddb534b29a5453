// Rule 6 in NOTES.md: each exit can be seen.
import ./labels
import ./plan { Plan }
import ./sight
import ./space { Block }
import ./tracing
import ./view { project }

// How far from its middle a lost thing's drawing can reach, in pixels.
const thing_radius = 35.0

// Whether each exit is clear of the furniture, the tree as it is and as it was, and whatever is
// drawn at the end of each arc. Only the fence and the hedge may hide some of it.
pub fn are_in_view(made: Plan) -> Bool {
  yard = made.garden
  things = tracing.tracks(made).map(track => labels.end_of(track).center)
  furniture = yard.fixtures.filter(fixture => fixture.kind.stands_free())
  blocks =
    furniture.map(fixture => fixture.block) + [yard.tree.trunk(), yard.tree.back_then().block()]
  yard.exits.flat_map(exit => exit.way_out()).all(point => {
    // The margins keep a corner from getting in between two points. A pond has no height, but still
    // covers the ground that it's on.
    not blocks.any(block => view.hides(Block { ..block.widened(5), top: max(block.top, 1) }, point))
      and not sight.is_against_crown(point, yard, 3.0)
      and things.all(thing => thing.distance(project(point)) >= thing_radius)
  })
}
