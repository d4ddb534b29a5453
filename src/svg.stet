// The few SVG shapes that the card is drawn with, in a safety card's flat colors and dark outlines.
import markup

pub const ink = "#1d2b3a"
pub const white = "#ffffff"

// A position on the card, in pixels, with y running down.
pub data Pixel { x: F64, y: F64 }

pub fn xy(x: F64, y: F64) -> Pixel { Pixel { x, y } }

pub fn Pixel.plus(self, x: F64, y: F64) -> Pixel { xy(@x + x, @y + y) }

pub fn Pixel.distance(self, other: Pixel) -> F64 {
  ((other.x - @x).powi(2) + (other.y - @y).powi(2)).sqrt()
}

pub fn Pixel.part_way(self, to: Pixel, share: F64) -> Pixel {
  @plus((to.x - @x) * share, (to.y - @y) * share)
}

// How far it is to the nearest point of a straight line between two pixels.
pub fn Pixel.distance_to_line(self, from: Pixel, to: Pixel) -> F64 {
  if from == to { return @distance(from) }

  (x, y) = (to.x - from.x, to.y - from.y)
  share = (((@x - from.x) * x + (@y - from.y) * y) / (x * x + y * y)).clamp(0.0, 1.0)
  @distance(from.part_way(to, share))
}

// Moves in a direction that's given in degrees, clockwise from the right.
pub fn Pixel.toward(self, degrees: F64, distance: F64) -> Pixel {
  @plus(distance * degrees.to_radians().cos(), distance * degrees.to_radians().sin())
}

pub Pixel is Shown {
  fn text(self) -> Text { "{number(@x)} {number(@y)}" }
}

fn number(value: F64) -> Text { "{(value * 100.0).round() / 100.0}" }

pub data Paint { fill: Text, stroke: Text, width: F64 }

pub fn flat(fill: Str) -> Paint { Paint { fill, stroke: "none", width: 0.0 } }

pub fn outlined(fill: Str, width: F64 = 1.5) -> Paint { Paint { fill, stroke: ink, width } }

pub fn pen(stroke: Str, width: F64 = 1.5) -> Paint { Paint { fill: "none", stroke, width } }

pub fn path(outline: Str, paint: Paint) -> Html {
  Paint { fill, stroke, width } = paint
  "<path d='{outline}' fill='{fill}' stroke='{stroke}' stroke-width='{number(width)}'/>\n"
}

pub fn rect(corner: Pixel, width: F64, height: F64, paint: Paint, radius: F64 = 0.0) -> Html {
  """
    <rect x='{number(corner.x)}' y='{number(corner.y)}' width='{number(width)}'
     height='{number(height)}' rx='{number(radius)}'
     fill='{paint.fill}' stroke='{paint.stroke}' stroke-width='{number(paint.width)}'/>
    """
}

fn through(points: [Pixel]) -> Text { "M" + points.map(point => "{point}").join("L") }

pub fn line(points: [Pixel], paint: Paint) -> Html { path(through(points), paint) }

pub fn polygon(points: [Pixel], paint: Paint) -> Html { path(through(points) + "Z", paint) }

pub fn circle(center: Pixel, radius: F64, paint: Paint) -> Html {
  """
    <circle cx='{number(center.x)}' cy='{number(center.y)}' r='{number(radius)}'
     fill='{paint.fill}' stroke='{paint.stroke}' stroke-width='{number(paint.width)}'/>
    """
}

// A leafy outline, which bulges between each point and the next. The points go clockwise.
pub fn scalloped(points: [Pixel], paint: Paint) -> Html {
  var outline = "M{points[0]}"
  for index, point in points {
    next = points[(index + 1) % points.size]
    radius = number(0.62 * point.distance(next))
    outline += "A{radius} {radius} 0 0 1 {next}"
  }

  path(outline + "Z", paint)
}

pub fn ring(center: Pixel, radius: F64, count: Size) -> List<Pixel> {
  List.filled_by(count, index => center.toward(360.0 * F64(index) / F64(count), radius))
}

// Moves a drawing's origin to `at`, and scales it and turns it about there.
pub fn placed(at: Pixel, parts: [Html], scale: F64 = 1.0, degrees: F64 = 0.0) -> Html {
  transform = "translate({at}) rotate({number(degrees)}) scale({number(scale)})"
  "<g transform='{transform}'>\n{parts}</g>\n"
}

// Gives a part of the picture a name, for screen readers and tooltips.
pub fn titled(title: Str, parts: [Html]) -> Html { "<g><title>{title}</title>\n{parts}</g>\n" }

// Cuts off whatever falls outside a rectangle.
pub fn window(corner: Pixel, width: F64, height: F64, parts: [Html]) -> Html {
  """
    <svg x='{number(corner.x)}' y='{number(corner.y)}' width='{number(width)}'
     height='{number(height)}' viewBox='{corner.text()} {number(width)} {number(height)}'>
    {parts}</svg>
    """
}

pub type Anchor = start | middle | end
pub data Font { size: Int, color: Text = ink, is_bold: Bool = false, anchor: Anchor = :start }

fn Font.weight(self) -> Int {
  if @is_bold { 700 } else { 400 }
}

// A browser would show several spaces in a row as one, unless it's told to keep them. An attribute
// whose value is none is left out.
pub fn text(at: Pixel, words: Str, font: Font) -> Html {
  (x, y) = (number(at.x), number(at.y))
  spaces: Literal? = if words.contains("  ") { "preserve" } else { none }
  """
    <text x='{x}' y='{y}' font-size='{font.size}' font-weight='{font.weight()}'
     fill='{font.color}' text-anchor='{font.anchor.name}' xml:space='{spaces}'>{words}</text>
    """
}

// Sets each line `step` below the last. They're one text, so that a browser finds and copies them
// as if there were no breaks.
pub fn lines(at: Pixel, parts: [Text], step: F64, font: Font) -> Html {
  if parts is [words] { return text(at, words, font) }

  var spans = List<Html>()
  for index, words in parts {
    spans.push("<tspan x='{number(at.x)}' y='{number(at.y + step * F64(index))}'>{words}</tspan>")
  }

  // This can't be `text`'s tag with none for x and y, since a first attribute that's left out
  // leaves its space behind.
  """
    <text font-size='{font.size}' font-weight='{font.weight()}'
     fill='{font.color}' text-anchor='{font.anchor.name}' xml:space='preserve'>{spans}</text>
    """
}

pub fn document(width: Int, height: Int, title: Str, parts: [Html]) -> Text {
  page: Html = """
    <svg xmlns='http://www.w3.org/2000/svg' viewBox='0 0 {width} {height}'
     font-family='Helvetica, Arial, Liberation Sans, DejaVu Sans, sans-serif'
     stroke-linecap='round' stroke-linejoin='round'>
    <title>{title}</title>
    {parts}</svg>
    """
  page.xml() + "\n"
}

expect "{xy(1.0 / 3.0, -2.0)}" == "0.33 -2"
expect text(xy(0.0, 0.0), "Jo & <Al>", Font { size: 9 }).text().contains(">Jo &amp; &lt;Al&gt;<")
