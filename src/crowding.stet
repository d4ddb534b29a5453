// Rule 5 in NOTES.md, between one arc and another: neither hides the other, or what it leads to.
// This is asked of each try for a hollow, so it's frozen (see search.stet).
import ./tracing { Track }

// These are in pixels. Two arcs have parted once their dots are `parting_gap` apart, and from then
// on they stay `least_gap` apart. Each keeps `end_gap` from where the other ends.
pub const parting_gap = 16.0
pub const least_gap = 15.0
pub const end_gap = 55.0

// The ends are asked about first, since that's quickest.
pub fn are_crowded(one: Track, other: Track) -> Bool {
  one.comes_within(end_gap, other.end)
    or other.comes_within(end_gap, one.end)
    or runs_beside(one, other)
    or runs_beside(other, one)
}

// Two arcs from one hollow start together, but have to part early.
fn runs_beside(track: Track, other: Track) -> Bool {
  parting = parting_dot(track, other) else return true
  allowed = if track.points[0] == other.points[0] { track.dots.size * 2 / 5 } else { 0 }
  parting > allowed or track.dots[parting..].any(dot => other.comes_within(least_gap, dot))
}

// Returns the position of the track's first dot that has parted from the other, if one has.
pub fn parting_dot(track: Track, other: Track) -> Size? {
  track.dots.find_where(dot => not other.comes_within(parting_gap, dot))
}
