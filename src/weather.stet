// Draws the hail that's still on its way down, and the stones that are striking the hollows.
import markup
import random
import ./labels { Patch }
import ./plan { Plan }
import ./solids
import ./svg { Paint, Pixel, flat, pen, white }
import ./tracing { Track }
import ./view { project }

const slate = "#34506e"

// With its outline, a stone reaches this far from its middle.
const stone_radius = 7.0

// The streaks behind a stone start 10 pixels from its middle. `aside` is how far their paint
// reaches to either side, and `most_slant` is how many degrees they may lean.
pub table Streaks | length: F64 | aside: F64 | most_slant: F64 | outline: Str {
  long            | 27.0        | 4.3        | 30.0            | "M-2.4-10V-27M2.4-10V-20"
  short           | 19.0        | 4.3        | 45.0            | "M-2.4-10V-19M2.4-10V-14"
  single          | 18.0        | 1.9        | 90.0            | "M0-10V-18"
  bare            | 10.0        | 0.0        | 0.0             | ""
}

// A stone is white and angular with a dark edge, where a dot is colored and round with a white one.
// It comes in `degrees` clockwise from straight above.
pub fn hailstone(at: Pixel, degrees: F64 = 0.0, streaks: Streaks = :long) -> Html {
  svg.titled("Hailstone", [
    svg.placed(
      at,
      [
        svg.path(streaks.outline, pen(white, 3.8)),
        svg.path(streaks.outline, pen(slate, 1.5)),
        svg.path("M-1-6L4.6-3.9L6 1.2L1.8 5.9L-4.2 4.4L-6-1.4Z", Paint {
          fill: white,
          stroke: slate,
          width: 1.6,
        }),
        svg.path("M4.9 1L1.5 4.9L-2.6 3.9L1.4 1.6Z", flat("#b9d5ea")),
      ],
      degrees: degrees,
    ),
  ])
}

// Returns pixels down the middle of a stone's streaks.
fn way_in(at: Pixel, degrees: F64, streaks: Streaks) -> List<Pixel> {
  List.filled_by(
    7,
    step => at.toward(degrees - 90.0, 10.0 + (streaks.length - 10.0) * F64(step) / 6.0),
  )
}

// This leaves room for a lost thing's white edge, which can stick out of its patch.
fn misses(pixels: [Pixel], patches: [Patch]) -> Bool {
  patches.all(
    patch => pixels.all(pixel => patch.nearest_to(pixel).distance(pixel) > stone_radius + 4.0)
  )
}

pub fn hail(made: Plan, seed: u64) -> Html {
  tracks = tracing.tracks(made)
  placed = labels.place(made) else panic("the search only returns a plan that has room for labels")
  printed = placed.numbers + placed.exits + [placed.tree] + tracks.map(labels.end_of)
  Html.join(
    falling(seed, tracks, printed + labels.landmarks(made.garden), placed.leader)
      + striking(made, tracks, printed)
  )
}

// Puts one stone in each cell of a grid, unless it would be near an arc, or in the way of anything
// else that has to be seen.
fn falling(seed: u64, tracks: [Track], busy: [Patch], leader: labels.Line?) -> List<Html> {
  var rng = random.stream(seed, 1), stones = List<Html>()
  for row in 0..5 {
    for column in 0..8 {
      (across, down) = (F64(column) + 0.1 + 0.8 * rng.float(), F64(row) + 0.25 + 0.65 * rng.float())
      at = view.corner.plus(view.width * across / 8.0, view.height * down / 5.0)
      way = way_in(at, 0.0, :long) + [at]
      is_on_leader = leader is some(line)
        and way.any(pixel => pixel.distance_to_line(line.from, line.to) < stone_radius + 4.0)
      if tracks.any(track => track.comes_within(36.0, at)) or is_on_leader { continue }
      if misses(way, busy) { stones.push(hailstone(at)) }
    }
  }

  stones
}

// The ways that a stone may come in to a hollow, in degrees from straight above. The best is first.
const slants = [0.0, 15.0, -15.0, 30.0, -30.0, 45.0, -45.0, 60.0, -60.0, 75.0, -75.0, 90.0, -90.0]

// A disc that a stone's streaks have to keep off.
data Obstacle { at: Pixel, radius: F64 }

// One stone for each hollow. The arcs are settled by now, so it has to fit in among them.
fn striking(made: Plan, tracks: [Track], printed: [Patch]) -> List<Html> {
  dots = tracks.flat_map(track => copy track.dots[1..])
  hollows = made.hollows.map(hollow => hollow.seat.on(made.garden.mat))
  spots = hollows.map(hollow => spot_struck(project(hollow), dots, printed))
  List.filled_by(hollows.size, child => {
    var near = dots.map(dot => Obstacle { at: dot, radius: 5.7 })
    for other, hollow in hollows {
      if other == child { continue }

      edge = solids.disc_edge(hollow, tracing.hollow_radius)
      near += edge.map(at => Obstacle { at, radius: 1.7 })
      near.push(Obstacle { at: spots[other], radius: stone_radius + 1.0 })
    }

    streaking_to(spots[child], near, printed)
  })
}

// A stone sits off center if it can, to leave more of the color showing. The middle is always free,
// since the first dots are 12 pixels from there.
fn spot_struck(middle: Pixel, dots: [Pixel], printed: [Patch]) -> Pixel {
  slants
      .map(degrees => middle.toward(degrees - 90.0, 6.0))
      .first_where(spot => dots.all(dot => dot.distance(spot) > 12.5) and misses([spot], printed))
    else middle
}

// Draws the stone with the boldest streaks that are clear of everything, or else with none.
fn streaking_to(at: Pixel, near: [Obstacle], printed: [Patch]) -> Html {
  for streaks in [Streaks.long, :short, :single] {
    for degrees in slants.filter(slant => slant.abs() <= streaks.most_slant) {
      way = way_in(at, degrees, streaks)
      is_clear =
        way.all(pixel => near.all(other => other.at.distance(pixel) > other.radius + streaks.aside))
      if is_clear and misses(way, printed) { return hailstone(at, degrees, streaks) }
    }
  }

  hailstone(at, streaks: :bare)
}
