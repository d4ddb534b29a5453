// Rule 8 in NOTES.md: no arc crosses another, or touches another child's hollow.
import ./plan { Plan }
import ./solids
import ./space { Point }
import ./svg { Pixel }
import ./tracing { Track }

// A dot's radius and the two white edges come to 5.55 pixels, and this leaves a hair between them.
const hollow_margin = 6.0

pub fn can_follow_arcs(made: Plan) -> Bool {
  drawn = tracing.tracks(made)
  for index, track in drawn {
    for child, hollow in made.hollows {
      center = hollow.seat.on(made.garden.mat)
      if child != track.loss.child and touches_hollow(track, center) { return false }
    }

    for other in drawn[..index] {
      if parts_and_crosses(track, other) or parts_and_crosses(other, track) { return false }
    }
  }

  true
}

// A hollow is too small for an arc to cross it without a dot near its edge.
fn touches_hollow(track: Track, center: Point) -> Bool {
  solids.disc_edge(center, tracing.hollow_radius)
    .any(pixel => track.comes_within(hollow_margin, pixel))
}

// Whether the track crosses the other, after it has been more than a pixel away from it.
fn parts_and_crosses(track: Track, other: Track) -> Bool {
  theirs = steps_of(other)
  parting = track.dots.find_where(
    dot => theirs.all(((from, to)) => dot.distance_to_line(from, to) > 1.0)
  ) else return false
  steps_of(track)[parting..]
    .any(mine => theirs.any(step => straddles(mine, step) and straddles(step, mine)))
}

// The straight steps from each dot to the next, and on to the end.
fn steps_of(track: Track) -> List<(Pixel, Pixel)> {
  dots = track.dots
  List.filled_by(dots.size, index => (dots[index], dots.get(index + 1) else track.end))
}

// Whether a step has one end on each side of the line that another step is on.
fn straddles(step: (Pixel, Pixel), other: (Pixel, Pixel)) -> Bool {
  (from, to) = other
  sides = [step.0, step.1].map(
    end => (to.x - from.x) * (end.y - from.y) - (to.y - from.y) * (end.x - from.x)
  )
  (sides[0] > 0.0) != (sides[1] > 0.0)
}
