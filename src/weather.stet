// Draws the hail that's still on its way down.
import markup
import random
import ./plan { Plan }
import ./sight
import ./svg { Paint, Pixel, pen, white }
import ./view

const streak = "#8299ad"

pub fn hailstone(at: Pixel) -> Html {
  Html.join([
    svg.path("M{at}m-1.5-7v-15m3 15v-9", pen(streak, 0.9)),
    svg.circle(at, 3.3, Paint { fill: white, stroke: streak, width: 0.9 }),
  ])
}

// Puts one stone in each cell of a grid, unless it could be mistaken for a dot of an arc.
pub fn hail(made: Plan, seed: u64) -> Html {
  var rng = random.stream(seed, 1), stones = List<Html>()
  tracks = sight.tracks(made)
  for row in 0..6 {
    for column in 0..9 {
      (across, down) = (F64(column) + 0.1 + 0.8 * rng.float(), F64(row) + 0.25 + 0.65 * rng.float())
      at = view.corner.plus(view.width * across / 9.0, view.height * down / 6.0)
      if not tracks.any(track => track.comes_within(36.0, at)) { stones.push(hailstone(at)) }
    }
  }

  Html.join(stones)
}
