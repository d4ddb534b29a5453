// Draws the mat as a seating plan, in a column that's 340 pixels wide and 672 high.
import markup
import ./family { Child }
import ./fixtures
import ./lettering
import ./overlay
import ./pictograms { color_of }
import ./plan { Hollow, Plan, Seat }
import ./space
import ./svg { Font, Paint, Pixel, flat, ink, outlined, pen, white, xy }
import ./weather

const middle = xy(170.0, 198.0)
const scale = 0.72

pub fn draw(made: Plan) -> List<Html> {
  var parts: List<Html> = [
    svg.rect(xy(0.0, 0.0), 340.0, 672.0, outlined(white), radius: 10.0),
    mat(),
  ]
  for seat in plan.seats() {
    if not made.hollows.any(hollow => hollow.seat == seat) { parts.push(empty_seat(seat)) }
  }

  // An only child's key would look empty, so it gets a second line.
  if made.hollows.size == 1 {
    font = Font { size: 15, anchor: :middle }
    parts.push(svg.text(xy(170.0, 482.0), "The other seats were for guests.", font))
  }

  size = size_on_one_line(made.family.children)
  (key_middle, spacing) = if size is none { (441.0, 41.0) } else { (447.0, 34.0) }
  first_line = key_middle - spacing / 2.0 * F64(max(made.hollows.size, 2) - 1)
  for child, hollow in made.hollows {
    parts.push(worn_seat(hollow, color_of(child)))
    parts.push(svg.placed(xy(0.0, first_line + spacing * F64(child)), passenger(made, child, size)))
  }

  parts + [svg.placed(xy(0.0, 526.0), how_it_works(made))]
}

fn position(seat: Seat) -> Pixel {
  spot = seat.on(space.at(0, 0))
  middle.plus(F64(spot.x) * scale, F64(spot.y) * scale)
}

fn mat() -> Html {
  var parts: List<Html> = [
    svg.path("M134 28l6-10l6 10z", flat(ink)),
    svg.text(xy(153.0, 28.0), "HOUSE", Font { size: 13, is_bold: true }),
    svg.circle(middle, 157.0, outlined(fixtures.padding)),
    svg.circle(middle, 143.0, outlined(white, 1.0)),
  ]
  for spring in svg.ring(middle, 143.0, 60) {
    parts.push(svg.line([middle, spring], pen("#7d8892", 2.5)))
  }

  parts.push(svg.circle(middle, 131.0, outlined(fixtures.mat)))
  for row in 1..=5 {
    aisle = xy(middle.x, position(Seat { row, column: :b }).y + 4.5)
    parts.push(svg.text(aisle, "{row}", Font { size: 13, color: "#c3ccd4", anchor: :middle }))
  }

  Html.join(parts)
}

fn empty_seat(seat: Seat) -> Html {
  svg.placed(position(seat), [
    svg.rect(xy(-15.0, -15.0), 30.0, 30.0, pen("#7d8892"), radius: 7.0),
    svg.path("M-14 9H14", pen("#7d8892")),
    svg.text(xy(0.0, 2.0), seat.column.letter, Font {
      size: 12,
      color: "#9aa5af",
      anchor: :middle,
    }),
  ])
}

// The contours spread out on the side that things leave by, and the arrow stops short of the next
// seat's letter.
fn worn_seat(hollow: Hollow, color: Str) -> Html {
  paint = Paint { fill: color, stroke: white, width: 1.5 }
  center = position(hollow.seat)
  shapes: List<Html> = [
    svg.circle(xy(4.0, 0.0), 26.0, flat("#5c6874")),
    svg.circle(xy(2.0, 0.0), 22.5, flat("#8e99a3")),
    svg.path("M0-4H23V-10L36 0L23 10V4H0Z", paint),
    svg.circle(xy(0.0, 0.0), 17.5, paint),
  ]
  Html.join([svg.placed(center, shapes, degrees: hollow.bearing), seat_number(center, hollow.seat)])
}

fn seat_number(center: Pixel, seat: Seat) -> Html {
  font = Font { size: 15, color: white, is_bold: true, anchor: :middle }
  svg.text(center.plus(0.0, 5.4), seat.label(), font)
}

fn farewell(person: Child) -> Text { "Moved away {person.moved_out}" }

fn farewell_size(name_size: Int) -> Int { min(15, name_size - 2) }

// Returns the largest size for the names at which each shares a line with its year, if there is
// one.
fn size_on_one_line(children: [Child]) -> Int? {
  for size in reverse lettering.smallest_size + 2..=18 {
    fits = children.all(person => {
      year_width = lettering.width(farewell(person), farewell_size(size), :plain)
      74.0 + lettering.width(person.name, size, :bold) + 8.0 + year_width <= 318.0
    })

    if fits { return size }
  }

  none
}

// With no size for one line, the year goes under the name.
fn passenger(made: Plan, child: Size, one_line: Int?) -> List<Html> {
  person = made.family.children[child]
  words: List<Html> = match one_line {
    some(size) => [
      svg.text(xy(74.0, 6.0), person.name, Font { size, is_bold: true }),
      svg.text(xy(318.0, 6.0), farewell(person), Font { size: farewell_size(size), anchor: :end }),
    ]
    none => [
      svg.text(xy(74.0, -3.0), person.name, Font { size: 14, is_bold: true }),
      svg.text(xy(74.0, 15.6), farewell(person), Font { size: 12 }),
    ]
  }

  [
    svg.rect(xy(22.0, -13.0), 40.0, 26.0, flat(color_of(child)), radius: 13.0),
    seat_number(xy(42.0, 0.0), made.hollows[child].seat),
  ] + words
}

// One hollow from the side, with a stone coming in and going out.
fn how_it_works(made: Plan) -> List<Html> {
  loss = made.finds[0].loss
  dots = List.filled_by(
    14,
    step => xy(107.0 + 11.5 * F64(step), 24.0 + 0.75 * (F64(step) - 7.6).powi(2)),
  )
  [
    svg.path("M22 0H318", pen("#c3ccd4", 1.0)),
    svg.path("M34 104V72M166 104V72", pen("#7d8892", 4.0)),
    svg.path("M28 72H70C84 72 96 88 112 88S134 72 148 72H172", pen(fixtures.mat, 4.0)),
    svg.path("M78 74C90 79 99 88 112 88Q122 88 130 81", pen(color_of(loss.child), 5.0)),
    svg.placed(xy(90.0, 67.0), [weather.hailstone(xy(0.0, 0.0))], scale: 1.4),
    overlay.dotted(dots, color_of(loss.child)),
    svg.placed(xy(286.0, 77.0), [pictograms.draw(loss)]),
    svg.text(xy(170.0, 130.0), "In the event of hail, follow the dots.", Font {
      size: 15,
      anchor: :middle,
    }),
  ]
}
