// Lays out the whole card.
import markup
import ./overlay
import ./scenery
import ./search
import ./svg { Font, flat, ink, white, xy }

const navy = "#17365d"
const paper = "#fbf9f3"

pub fn draw(seed: u64) -> Text {
  made = search.plan_for(seed)
  svg.document(1200, 1720, "Where Everything Landed, card {seed}", [
    svg.rect(xy(1.0, 1.0), 1198.0, 1718.0, svg.outlined(paper), radius: 28.0),
    header(),
    scenery.draw(made.garden),
    overlay.draw(made),
    footer(seed),
  ])
}

fn header() -> Html {
  Html.join([
    svg.path("M1 112V29A28 28 0 0 1 29 1H1171A28 28 0 0 1 1199 29V112Z", flat(navy)),
    svg.rect(xy(1.0, 112.0), 1198.0, 8.0, flat("#f4c430")),
    svg.text(xy(32.0, 42.0), "SAFETY INFORMATION", Font {
      size: 16,
      color: "#f4c430",
      is_bold: true,
    }),
    svg.text(xy(30.0, 89.0), "Where Everything Landed", Font {
      size: 47,
      color: white,
      is_bold: true,
    }),
  ])
}

fn footer(seed: u64) -> Html {
  Html.join([
    svg.text(xy(32.0, 1694.0), "Please do not remove this card from the garden.", Font {
      size: 16,
      is_bold: true,
    }),
    svg.text(xy(1168.0, 1694.0), "Card {seed}", Font { size: 14, anchor: :end }),
  ])
}
