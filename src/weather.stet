// Draws the hail that's still on its way down.
import markup
import random
import ./labels { Patch }
import ./plan { Plan }
import ./sight
import ./svg { Paint, Pixel, flat, pen, white }
import ./view

const slate = "#34506e"

// With its outline, a stone reaches this far from its middle, and its streaks are no wider.
const stone_radius = 7.0
const full_streak = 27.0

// A stone is white and angular with a dark edge, where a dot is colored and round with a white one.
// It comes in `degrees` clockwise from straight above, and its streaks reach back `streak` pixels.
pub fn hailstone(at: Pixel, degrees: F64 = 0.0, streak: F64 = full_streak) -> Html {
  lines = if streak > 0.0 { "M-2.4-10V{-streak}M2.4-10V{-0.74 * streak}" } else { "" }
  svg.titled("Hailstone", [
    svg.placed(
      at,
      [
        svg.path(lines, pen(white, 3.8)),
        svg.path(lines, pen(slate, 1.5)),
        svg.path("M-1-6L4.6-3.9L6 1.2L1.8 5.9L-4.2 4.4L-6-1.4Z", Paint {
          fill: white,
          stroke: slate,
          width: 1.6,
        }),
        svg.path("M4.9 1L1.5 4.9L-2.6 3.9L1.4 1.6Z", flat("#b9d5ea")),
      ],
      degrees: degrees,
    ),
  ])
}

// Returns pixels down the middle of a stone's streaks, from the stone back.
fn way_in(at: Pixel, degrees: F64, streak: F64) -> List<Pixel> {
  List.filled_by(8, step => at.toward(degrees - 90.0, streak * F64(step) / 7.0))
}

fn misses(way: [Pixel], patches: [Patch]) -> Bool {
  patches.all(
    patch => way.all(pixel => patch.nearest_to(pixel).distance(pixel) > stone_radius + 5.0)
  )
}

// Puts one stone in each cell of a grid, unless it would be near an arc, or in the way of anything
// else that has to be seen.
pub fn hail(made: Plan, seed: u64) -> Html {
  var rng = random.stream(seed, 1), stones = List<Html>()
  tracks = sight.tracks(made)
  placed = labels.place(made) else panic("the search only returns a plan that has room for labels")
  busy = placed.numbers
    + placed.exits
    + [placed.tree]
    + tracks.map(labels.end_of)
    + labels.landmarks(made.garden)
  for row in 0..5 {
    for column in 0..8 {
      (across, down) = (F64(column) + 0.1 + 0.8 * rng.float(), F64(row) + 0.25 + 0.65 * rng.float())
      at = view.corner.plus(view.width * across / 8.0, view.height * down / 5.0)
      way = way_in(at, 0.0, full_streak)
      is_on_leader = placed.leader is some(line)
        and way.any(pixel => pixel.distance_to_line(line.from, line.to) < stone_radius + 5.0)
      if tracks.any(track => track.comes_within(36.0, at)) or is_on_leader { continue }
      if misses(way, busy) { stones.push(hailstone(at)) }
    }
  }

  Html.join(stones)
}
