// Guesses that only steer the search. No rule depends on one, and each may refuse what's fine or
// pass what isn't. They're all frozen (see search.stet).
import ./crowding { end_gap, least_gap, parting_gap }
import ./exits
import ./flight { Arc }
import ./garden { Garden, Tree }
import ./labels { Labels, Patch }
import ./plan { Bounce, Plan }
import ./sight
import ./space { Point }
import ./svg { Pixel }
import ./tracing { Track }
import ./view { project }

// A quick look at a landing spot, to save trying arcs that `sight.is_in_view` would refuse for it.
pub fn could_end_at(spot: Point, yard: Garden) -> Bool {
  view.is_in_frame(project(spot), sight.frame_margin)
    and not sight.is_hidden(spot, yard)
    and not sight.is_against_crown(spot, yard, sight.crown_margin)
}

// A sketch looks at a few points of a flight, where a track looks at hundreds.
const sketch_steps = 32

fn sketch_of(arc: Arc) -> List<Pixel> {
  List.filled_by(
    sketch_steps + 1,
    step => project(arc.position(flight.ticks * step / sketch_steps)),
  )
}

// A quick guess at whether `crowding` would refuse one hollow's arcs, for being too near each other
// or those that are drawn.
pub fn seem_crowded(bounces: [Bounce], drawn: [Track]) -> Bool {
  sketches = bounces.map(bounce => sketch_of(bounce.arc))
  if sketches is [first, second] {
    // The second arc may be the tree's, which is cut short, and so has to part sooner.
    parted = keeps_off(first[sketch_steps / 3 + 1..], second, parting_gap + 2.0)
      and keeps_off(second[sketch_steps / 4..], first, least_gap)
    if not parted or second.any(pixel => pixel.distance(first[sketch_steps]) < end_gap) {
      return true
    }
  }

  drawn.any(
    track => sketches.any(sketch => sketch.any(pixel => track.comes_within(least_gap, pixel)))
  )
}

fn keeps_off(pixels: [Pixel], others: [Pixel], gap: F64) -> Bool {
  pixels.all(pixel => others.all(other => other.distance(pixel) > gap))
}

// Whether two arcs from one hollow change places before they part. This misses a few crossings,
// which `crossings` then refuses.
pub fn seem_to_cross(one: Track, other: Track) -> Bool {
  swaps_sides(one, other) or swaps_sides(other, one)
}

fn swaps_sides(track: Track, other: Track) -> Bool {
  parting = crowding.parting_dot(track, other) else return false
  start = track.dots[0]
  var sides = Set<Bool>()
  for index in 1..=parting {
    (mine, some(theirs)) = (track.dots[index], other.dots.get(index)) else break
    sides.add((mine.x - start.x) * (theirs.y - start.y) > (mine.y - start.y) * (theirs.x - start.x))
  }

  sides.size > 1
}

// Whether a map that lacks some of its arcs is worth finishing, since exits and labels only get
// more crowded. Changing `exits` or `labels` changes this too, and so can give other arcs to a
// family that remembers places.
pub fn could_be_labeled(partial: Plan) -> Bool {
  exits.are_in_view(partial)
    and labels.place(partial) is some(placed)
    and has_room_by_trunk(partial.garden.tree, placed)
}

// Whether a small label would fit beside the trunk. The card has no such label, but a search that
// stopped asking would take gardens that it now passes over, and give those seeds other cards.
pub fn has_room_by_trunk(tree: Tree, placed: Labels) -> Bool {
  foot = project(tree.block().center())
  [foot.plus(0.0, 17.0), foot.plus(70.0, -50.0), foot.plus(-70.0, -50.0)].any(
    center => Patch { center, width: 88.0, height: 22.0 }.fits_among(placed.taken)
  )
}
