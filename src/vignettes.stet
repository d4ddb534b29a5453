// The frames in which nothing is retrieved. Each is 150 pixels high, with its ground at y = 140.
import markup
import ./family { Loss }
import ./fixtures
import ./overlay
import ./parent { Parent }
import ./pictograms { color_of }
import ./scenery { exit_green }
import ./svg { Font, Pixel, flat, ink, outlined, pen, white, xy }
import ./weather

// The same arc runs through the tree's first two frames.
fn arc_dots(count: Size) -> List<Pixel> {
  List.filled_by(
    count,
    step => xy(40.0 + 9.0 * F64(step), 30.0 + 0.44 * (F64(step) - 13.5).powi(2)),
  )
}

pub fn back_then(loss: Loss) -> List<Html> {
  [
    date("{loss.year}"),
    trampoline(xy(38.0, 140.0)),
    tree(xy(178.0, 140.0), 0.36),
    overlay.dotted(arc_dots(19), color_of(loss.child)),
    svg.placed(xy(224.0, 54.0), [pictograms.draw(loss)], scale: 0.7, degrees: 30.0),
  ]
}

pub fn today(loss: Loss) -> List<Html> {
  dots = arc_dots(12)
  [xy(24.0, 74.0), xy(36.0, 98.0), xy(76.0, 30.0), xy(108.0, 106.0)].map(weather.hailstone) + [
    date("Now"),
    trampoline(xy(38.0, 140.0)),
    tree(xy(178.0, 140.0), 1.0),
    overlay.dotted(dots, color_of(loss.child)),
    overlay.impact(dots[11], color_of(loss.child)),
  ]
}

pub fn empty_handed(finder: Parent) -> List<Html> {
  [
    svg.path("M34 16a13 13 0 1 0 11 19a11 11 0 0 1-11-19z", flat("#fff6d6")),
    tree(xy(178.0, 140.0), 1.0),
    svg.placed(xy(104.0, 143.0), finder.holding([]), scale: 0.5),
  ]
}

pub fn do_not_move() -> List<Html> {
  [
    svg.placed(xy(89.0, 100.0), [trampoline(xy(0.0, 0.0))], scale: 1.5),
    svg.path("M66 46h30v-7l16 12l-16 12v-7h-30z", flat(ink)),
    svg.circle(xy(89.0, 73.0), 60.0, pen("#d0342c", 7.0)),
    svg.path("M47 31l84 84", pen("#d0342c", 7.0)),
  ]
}

pub fn light_on() -> List<Html> {
  [
    svg.path("M30 140V62H148V140Z", outlined("#d5d6e2")),
    svg.path("M20 62L42 24H136L158 62Z", outlined("#66708c")),
    svg.path("M44 140V80H70V140Z", outlined("#66708c")),
    svg.path("M88 80h44v32h-44zM110 80v32", outlined(fixtures.lamplight)),
  ]
}

pub fn kettle() -> List<Html> {
  [
    svg.path("M36 140V112H142V140Z", outlined(white)),
    svg.path("M58 106H120V112H58Z", flat(ink)),
    svg.path("M50 126h8M73 126h8M97 126h8M120 126h8", pen(ink, 4.0)),
    svg.path("M68 70C62 28 116 28 110 70", pen(ink, 5.0)),
    svg.path("M116 96Q136 92 139 64H130Q126 78 112 78Z", outlined(fixtures.padding)),
    svg.path("M56 106C52 50 126 50 122 106Z", outlined(fixtures.padding)),
    svg.path("M73 68H105M86 60h6", pen(ink, 3.0)),
    svg.path("M135 54q-6-8 0-15q6-7 0-15M147 56q-6-8 0-15q6-7 0-15", pen("#7d8892", 2.0)),
  ]
}

pub fn telephone() -> List<Html> {
  [
    wooden_table(),
    svg.path("M54 62C32 66 34 92 56 90", pen(ink, 2.0)),
    svg.path("M56 100V88L73 56H105L122 88V100Z", outlined(fixtures.padding)),
    svg.path("M46 62C42 30 136 30 132 62H110V52H68V62Z", outlined(fixtures.padding)),
    svg.circle(xy(89.0, 79.0), 15.0, outlined(white)),
  ] + svg.ring(xy(89.0, 79.0), 9.5, 9).map(hole => svg.circle(hole, 2.0, flat(ink)))
}

pub fn clear_exit() -> List<Html> {
  pickets = [-6.0, 14.0, 34.0, 128.0, 148.0, 168.0].map(
    x => svg.path("M{x} 140V58l8-10l8 10V140Z", outlined(fixtures.wood))
  )
  [
    svg.path(
      "M-4 74H44v8H-4ZM134 74H182v8H134ZM-4 114H44v8H-4ZM134 114H182v8H134Z",
      outlined(fixtures.bark),
    ),
  ]
    + pickets
    + [svg.path("M79 138V94H64L89 62L114 94H99V138Z", flat(exit_green))]
}

pub fn laid_table() -> List<Html> {
  [
    svg.path("M66 100V40H112V100M66 54H112M66 68H112", pen(ink, 7.6)),
    svg.path("M66 100V40H112V100M66 54H112M66 68H112", pen(fixtures.wood, 5.0)),
    wooden_table(),
    svg.path("M74 91C74 70 104 70 104 91Z", outlined("#e9b96e")),
    svg.path("M64 91H114L106 100H72Z", outlined(white)),
    svg.path("M124 78H140L138 100H126Z", outlined(fixtures.water)),
    svg.path("M38 100V84H52V100ZM38 88c-8 0-8 8 0 8", outlined(white)),
  ]
}

// Its top is at y = 100.
fn wooden_table() -> Html {
  svg.path("M38 108V140H46V108M132 108V140H140V108M26 100H152V108H26Z", outlined(fixtures.wood))
}

fn date(words: Str) -> Html {
  svg.text(xy(10.0, 22.0), words, Font { size: 15, is_bold: true })
}

fn trampoline(foot: Pixel) -> Html {
  svg.placed(foot, [
    svg.path("M-24-16V0H-12V-16M24-16V0H12V-16", pen(ink, 2.0)),
    svg.path("M-29-18a29 7 0 0 1 58 0a29 7 0 0 1-58 0z", outlined(fixtures.padding)),
    svg.path("M-22-18a22 4 0 0 1 44 0a22 4 0 0 1-44 0z", flat(fixtures.mat)),
  ])
}

fn tree(foot: Pixel, growth: F64) -> Html {
  crown = foot.plus(0.0, -86.0 * growth)
  Html.join([
    svg.rect(crown.plus(-6.0 * growth, 0.0), 12.0 * growth, 86.0 * growth, outlined(fixtures.bark)),
    fixtures.foliage(crown, 46.0 * growth),
  ])
}
