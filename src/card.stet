// Lays out the whole card.
import markup
import ./family { Family }
import ./lettering
import ./overlay
import ./panels
import ./parent { Parent }
import ./scenery
import ./search
import ./seating
import ./svg { Font, flat, white, xy }
import ./view
import ./weather

const navy = "#17365d"
const gold = "#f4c430"
const paper = "#fbf9f3"
const title = "Where Everything Landed"

pub fn draw(seed: u64, ours: Family? = none) -> Text uses nothing {
  made = search.plan_for(seed, ours)
  svg.document(1200, 1720, "{title}: {made.family.address}", [
    svg.rect(xy(1.0, 1.0), 1198.0, 1718.0, svg.outlined(paper), radius: 28.0),
    header(made.family),
    scenery.draw(made.garden, made.finds),
    overlay.draw(made),
    weather.hail(made, seed),
    svg.rect(view.corner, view.width, view.height, svg.pen(svg.ink, 2.0)),
    heading(30.0, "SEATING PLAN"),
    svg.placed(xy(30.0, 988.0), seating.draw(made)),
    heading(388.0, "RETRIEVE, THEN HOLD"),
    svg.placed(xy(388.0, 988.0), panels.draw(made, Parent(seed))),
    footer(seed, made.family.dedication),
  ])
}

fn header(owners: Family) -> Html {
  service = "Trampoline in service {owners.first_bounce()}–{owners.last_bounce()}"
  large = Font { size: 47, color: white, is_bold: true }
  room = 1140.0 - lettering.width(title, large.size, :bold) - 20.0
  size = lettering.size_to_fit(owners.address, room, 26)
  Html.join([
    svg.path("M1 112V29A28 28 0 0 1 29 1H1171A28 28 0 0 1 1199 29V112Z", flat(navy)),
    svg.rect(xy(1.0, 112.0), 1198.0, 8.0, flat(gold)),
    svg.text(xy(31.0, 42.0), "SAFETY INFORMATION", Font { size: 16, color: gold, is_bold: true }),
    svg.text(xy(30.0, 89.0), title, large),
    svg.text(xy(1170.0, 62.0), owners.address, Font { ..large, size, anchor: :end }),
    svg.text(xy(1170.0, 89.0), service, Font { size: 16, color: white, anchor: :end }),
  ])
}

fn heading(x: F64, words: Str) -> Html {
  svg.text(xy(x, 975.0), words, Font { size: 19, color: navy, is_bold: true })
}

fn footer(seed: u64, dedication: Str?) -> Html {
  request = "Please do not remove this card from the yard."
  warning = "Belongings are smaller than you remember."
  number = "Card {seed}"

  // The gaps allow for kerning, which can add 24 pixels to a line in DejaVu Sans.
  left = 30.0 + lettering.width(request, 15, :bold) + 20.0
  right = 1170.0 - lettering.width(number, 15, :plain) - 20.0
  Html.join([
    svg.text(xy(30.0, 1695.0), request, Font { size: 15, is_bold: true }),
    middle_of_foot(dedication else warning, left, right),
    svg.text(xy(1170.0, 1695.0), number, Font { size: 15, anchor: :end }),
  ])
}

// There's always more room to the right of the usual place, so long words move that way.
fn middle_of_foot(words: Str, left: F64, right: F64) -> Html {
  lettering.Paragraph { size, lines } = lettering.fit_plain(words, right - left, 15)
  var x = 620.0
  for line in lines { x = max(x, left + lettering.width(line, size, :plain) / 2.0) }

  step = 21.0
  y = 1695.0 - step * F64(lines.size - 1) / 2.0
  svg.lines(xy(x, y), lines, step, Font { size, anchor: :middle })
}
