// Rule 6 in NOTES.md: each exit can be seen.
import ./garden { Garden }
import ./sight
import ./space { Block }
import ./svg { Pixel }
import ./view { project }

// How far from its middle a lost thing's drawing can reach, in pixels.
const thing_radius = 35.0

// Whether each exit is clear of the furniture, the tree as it is and as it was, and the lost things
// that are drawn around these pixels. Only the fence and the hedge may hide some of it.
pub fn shows_exits(yard: Garden, things: [Pixel]) -> Bool {
  furniture = yard.fixtures.filter(fixture => fixture.kind.stands_free())
  blocks =
    furniture.map(fixture => fixture.block) + [yard.tree.trunk(), yard.tree.back_then().block()]
  yard.exits.flat_map(exit => exit.way_out()).all(point => {
    // The margins keep a corner from getting in between two points. A pond has no height, but still
    // covers the ground that it's on.
    not blocks.any(block => view.hides(Block { ..block.widened(5), top: max(block.top, 1) }, point))
      and not sight.is_against_crown(point, yard, 3.0)
      and things.all(thing => thing.distance(project(point)) >= thing_radius)
  })
}
