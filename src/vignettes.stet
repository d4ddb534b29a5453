// The frames in which nothing is retrieved. Each is 150 pixels high, with its ground at y = 140.
import markup
import ./family { Loss }
import ./fixtures
import ./overlay
import ./parent { Parent }
import ./pictograms { color_of }
import ./svg { Font, Pixel, flat, ink, outlined, pen, xy }
import ./weather

// The same arc runs through the tree's first two frames.
fn arc_dots(count: Size) -> List<Pixel> {
  List.filled_by(
    count,
    step => xy(40.0 + 9.0 * F64(step), 30.0 + 0.44 * (F64(step) - 13.5).powi(2)),
  )
}

pub fn back_then(loss: Loss) -> List<Html> {
  [
    date("{loss.year}"),
    trampoline(xy(38.0, 140.0)),
    tree(xy(178.0, 140.0), 0.36),
    overlay.dotted(arc_dots(19), color_of(loss.child)),
    svg.placed(xy(224.0, 54.0), [pictograms.draw(loss)], scale: 0.7, degrees: 30.0),
  ]
}

pub fn today(loss: Loss) -> List<Html> {
  dots = arc_dots(12)
  [xy(24.0, 74.0), xy(36.0, 98.0), xy(76.0, 30.0), xy(108.0, 106.0)].map(weather.hailstone) + [
    date("Now"),
    trampoline(xy(38.0, 140.0)),
    tree(xy(178.0, 140.0), 1.0),
    overlay.dotted(dots, color_of(loss.child)),
    overlay.impact(dots[11], color_of(loss.child)),
  ]
}

pub fn empty_handed(finder: Parent) -> List<Html> {
  [
    svg.path("M34 16a13 13 0 1 0 11 19a11 11 0 0 1-11-19z", flat("#fff6d6")),
    tree(xy(178.0, 140.0), 1.0),
    svg.placed(xy(104.0, 143.0), finder.holding([]), scale: 0.5),
  ]
}

pub fn do_not_move() -> List<Html> {
  [
    svg.placed(xy(89.0, 100.0), [trampoline(xy(0.0, 0.0))], scale: 1.5),
    svg.path("M66 46h30v-7l16 12l-16 12v-7h-30z", flat(ink)),
    svg.circle(xy(89.0, 73.0), 60.0, pen("#d0342c", 7.0)),
    svg.path("M47 31l84 84", pen("#d0342c", 7.0)),
  ]
}

pub fn light_on() -> List<Html> {
  [
    svg.path("M30 140V62H148V140Z", outlined("#d5d6e2")),
    svg.path("M20 62L42 24H136L158 62Z", outlined("#66708c")),
    svg.path("M44 140V80H70V140Z", outlined("#66708c")),
    svg.path("M88 80h44v32h-44zM110 80v32", outlined(fixtures.lamplight)),
  ]
}

fn date(words: Str) -> Html {
  svg.text(xy(10.0, 22.0), words, Font { size: 15, is_bold: true })
}

fn trampoline(foot: Pixel) -> Html {
  svg.placed(foot, [
    svg.path("M-24-16V0H-12V-16M24-16V0H12V-16", pen(ink, 2.0)),
    svg.path("M-29-18a29 7 0 0 1 58 0a29 7 0 0 1-58 0z", outlined(fixtures.padding)),
    svg.path("M-22-18a22 4 0 0 1 44 0a22 4 0 0 1-44 0z", flat(fixtures.mat)),
  ])
}

fn tree(foot: Pixel, growth: F64) -> Html {
  crown = foot.plus(0.0, -86.0 * growth)
  Html.join([
    svg.rect(crown.plus(-6.0 * growth, 0.0), 12.0 * growth, 86.0 * growth, outlined(fixtures.bark)),
    fixtures.foliage(crown, 46.0 * growth),
  ])
}
