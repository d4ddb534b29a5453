// For tests: reads finished SVG back as marks on paper, so that a test sees what a reader would. It
// panics at a tag or an attribute that it doesn't know, since that might move or hide something.
import markup
import scan
import ./geometry { Area, around, box, distance_to_line }
import ./outlines
import ./svg { Pixel, xy }
import ./typefaces { Typeface }

pub type Shape = path | rect | circle | text

// Every length and position is in the card's own pixels.
pub data Mark {
  shape: Shape,
  source: Text,         // a path's outline as it's written, or a text's words
  points: List<Pixel>,  // around its edge
  area: Area,           // around those points
  fill: Text,
  stroke: Text,
  stroke_width: F64,
  font_size: F64,  // 0 for a shape
  title: Text,     // of the group that it's in, if that has one
  window: Area?,   // what it's cut off by
}

pub fn Mark.center(self) -> Pixel { @area.center() }

pub fn Mark.says(self, words: Str) -> Bool { @shape is :text and @source == words }

// Whether the pixel is inside the mark's edge.
pub fn Mark.surrounds(self, pixel: Pixel) -> Bool {
  @area.distance(pixel) == 0.0 and geometry.is_in_polygon(pixel, @points)
}

// How far the pixel is from the mark's paint, counting its outline. This is 0 or less on it.
pub fn Mark.distance(self, pixel: Pixel) -> F64 {
  bare = match @shape {
    :circle => @center().distance(pixel) - @area.width() / 2.0
    :rect | :text => @area.distance(pixel)
    :path => if @fill != "none" and @surrounds(pixel) {
      0.0
    } else {
      distance_to_line(pixel, @points)
    }
  }

  bare - @stroke_width / 2.0
}

// Where a group has been put.
data Frame { origin: Pixel, degrees: F64 = 0.0, scale: F64 = 1.0, title: Text = "", window: Area? }

fn Frame.on_card(self, point: Pixel) -> Pixel {
  @origin.toward(@degrees, point.x * @scale).toward(@degrees + 90.0, point.y * @scale)
}

data Tag { name: Text, attributes: Map<Text, Text> }

const known_attributes = [
  "cx", "cy", "d", "fill", "font-family", "font-size", "font-weight", "height", "r", "rx", "stroke",
  "stroke-linecap", "stroke-linejoin", "stroke-width", "text-anchor",
  "transform", "viewBox", "width", "x", "xml:space", "xmlns", "y",
]

fn Tag.new(source: Str) -> Tag {
  (name, rest) = source.cut(' ')
  parts = (rest else "").split('\'').list()
  var attributes = Map<Text, Text>()
  for index in 1..parts.size by 2 {
    key = parts[index - 1].trim().trim_suffix("=")
    if not known_attributes.has(key) { panic("can't read the attribute {key}") }
    attributes[key] = parts[index]
  }

  Tag { name, attributes }
}

fn Tag.text(self, key: Str) -> Text { @attributes.get(key) else "" }

fn Tag.number(self, key: Str) -> F64 { @text(key).to_float() else panic("{key} isn't a number") }

// Returns the words that a browser shows for what's written after the tag.
fn Tag.shown(self, written: Str) -> Text {
  var words = Text(written)
  if @text("xml:space") != "preserve" { words = written.words().list().join(" ") }
  for (entity, letter) in [("lt", "<"), ("gt", ">"), ("quot", "\""), ("#39", "'"), ("amp", "&")] {
    words = words.replace("&{entity};", letter)
  }

  words
}

fn Tag.corners(self) -> List<Pixel> {
  box(xy(@number("x"), @number("y")), @number("width"), @number("height"))
}

fn Frame.inside(self, tag: Tag) -> Frame {
  if tag.name == "svg" and not tag.attributes.has("xmlns") {
    if tag.text("viewBox") != ["x", "y", "width", "height"].map(key => tag.text(key)).join(" ") {
      panic("can't read a window that moves or scales what's in it")
    }

    return Frame { ..self, window: around(tag.corners().map(corner => @on_card(corner))) }
  }

  var frame = self
  for step in tag.text("transform").split(')').filter(step => not step.is_empty()) {
    (name, arguments) = step.trim().cut('(')
    var scanner = scan.new(arguments else "")
    match (name, outlines.numbers(edit scanner)[..]) {
      ("translate", [x, y]) => frame.origin = frame.on_card(xy(x, y))
      ("rotate", [degrees]) => frame.degrees += degrees
      ("scale", [factor]) => frame.scale *= factor
      else => panic("can't read the transform {step}")
    }
  }

  frame
}

// Returns the marks in the order that they're painted. Each line of a text is a mark of its own.
pub fn read_svg(picture: Str, typeface: Typeface = :helvetica) -> List<Mark> {
  var frames: List<Frame> = [Frame { origin: xy(0.0, 0.0), window: none }], marks = List<Mark>()
  var open_text = ""  // the tag that the next lines take their font from
  for piece in picture.split('<').list()[1..] {
    (source, some(written)) = piece.cut('>') else panic("a tag isn't closed")
    if source.starts_with("text ") and written.is_empty() {
      open_text = source
      continue
    }

    tag = Tag(if source.strip_prefix("tspan") is some(place) { open_text + place } else { source })
    (words, top) = (tag.shown(written), frames.size - 1)
    match tag.name {
      "svg" | "g" => frames.push(frames[top].inside(tag))
      "/svg" | "/g" => _ = frames.pop()
      "title" => if top > 1 { frames[top].title = words }
      "/title" | "/text" | "/tspan" => {}
      else => if frames[top].mark(tag, words, typeface) is some(mark) { marks.push(mark) }
    }
  }

  if frames.size != 1 { panic("a group isn't closed") }
  marks
}

pub fn read_parts(parts: [Html], typeface: Typeface = :helvetica) -> List<Mark> {
  read_svg(svg.document(1, 1, "", parts), typeface)
}

// Returns none for an empty path.
fn Frame.mark(self, tag: Tag, words: Str, typeface: Typeface) -> Mark? {
  shape = Shape.from_name(tag.name) else panic("can't read the tag {tag.name}")
  edge = match shape {
    :path => outlines.follow(tag.text("d"))
    :rect => tag.corners()
    :circle => svg.ring(xy(tag.number("cx"), tag.number("cy")), tag.number("r"), 16)
    :text => text_corners(tag, words, typeface)
  }

  points = edge.map(point => @on_card(point))
  if points.is_empty() { return none }
  Mark {
    shape,
    source: if shape is :text { words } else { tag.text("d") },
    area: around(points),
    points,
    fill: tag.text("fill"),
    stroke: tag.text("stroke"),
    stroke_width: if shape is :text { 0.0 } else { tag.number("stroke-width") * @scale },
    font_size: if shape is :text { tag.number("font-size") * @scale } else { 0.0 },
    title: @title,
    window: @window,
  }
}

fn text_corners(tag: Tag, words: Str, typeface: Typeface) -> List<Pixel> {
  size = tag.number("font-size")
  width = size / 1000.0 * F64(typeface.width(words, is_bold: tag.text("font-weight") == "700"))
  before = match tag.text("text-anchor") {
    "start" => 0.0
    "middle" => width / 2.0
    "end" => width
    else => panic("a text has no anchor")
  }

  (ascent, tail) = typeface.reach(words)
  box(xy(tag.number("x") - before, tag.number("y") - ascent * size), width, (ascent + tail) * size)
}

pub fn area_of(marks: [Mark]) -> Area { around(marks.flat_map(mark => mark.points)) }

// Returns each place where these parts have been drawn whole, at any position and size.
pub fn copies_of(parts: [Html], marks: [Mark]) -> List<List<Mark>> {
  wanted = read_parts(parts)
  var found = List<List<Mark>>()
  for start in 0..=marks.size - wanted.size {
    is_copy = every index, mark in wanted {
      marks[start + index].source == mark.source and marks[start + index].fill == mark.fill
    }

    if is_copy { found.push(copy marks[start..start + wanted.size]) }
  }

  found
}

// Finds a drawing, which has to be just where its own points say.
pub fn unmoved(drawing: Html, marks: [Mark]) -> List<Mark> {
  wanted = read_parts([drawing])
  only(copies_of([drawing], marks).filter(found => found[0].points == wanted[0].points))
}

pub fn is_among(drawing: [Mark], marks: [Mark]) -> Bool {
  marks.any(mark => mark.points == drawing[0].points)
}

pub fn only<T: Copy>(items: [T]) -> T {
  [item] = items else panic("expected one, and found {items.size}")
  item
}

pub fn nearest(marks: [Mark], pixel: Pixel) -> Mark {
  marks.min_by(mark => mark.area.distance(pixel)) else panic("there are no such marks")
}

test "a mark is moved, turned and scaled by each group that it's in" {
  dot = svg.circle(xy(10.0, 0.0), 3.0, svg.outlined("red", 1.0))
  turned = svg.placed(xy(5.0, 0.0), [dot], scale: 2.0, degrees: 90.0)
  [mark] = read_parts([svg.titled("Sock", [svg.placed(xy(100.0, 50.0), [turned])])])[..]
    else panic("there's one mark")
  expect "{mark.center()}" == "105 70" and mark.area.width().round() == 12.0
  expect mark.fill == "red" and mark.stroke_width == 2.0 and mark.title == "Sock"
}

test "a mark surrounds what's inside its edge, and not all of the area around it" {
  wedge = svg.polygon([xy(0.0, 0.0), xy(10.0, 0.0), xy(0.0, 10.0)], svg.flat("red"))
  mark = only(read_parts([wedge]))
  expect mark.surrounds(xy(4.0, 4.0)) and not mark.surrounds(each(xy(6.0, 6.0), xy(-1.0, 4.0)))
}

test "a mark is as far away as the nearest of its paint" {
  wedge = svg.polygon([xy(0.0, 0.0), xy(10.0, 0.0), xy(0.0, 10.0)], svg.outlined("red", 2.0))
  mark = only(read_parts([wedge]))
  expect mark.distance(xy(5.0, -4.0)) == 3.0 and mark.distance(xy(13.0, -4.0)) == 4.0
  expect mark.distance(xy(3.0, 3.0)) < 0.0
}

test "words are as wide as Chromium measured them" {
  marks = read_parts([
    svg.text(xy(0.0, 0.0), "Omar’s toy astronaut", svg.Font { size: 16, is_bold: true }),
    svg.text(xy(0.0, 0.0), "on the greenhouse, 2000", svg.Font { size: 14, anchor: :end }),
  ])

  // Chromium tucks the s under the apostrophe, and so takes 160.9 for the first.
  expect 160.9 <= marks[0].area.right < 162.0 and (marks[1].area.left + 155.7).abs() < 0.1
}

test "words in DejaVu Sans are within a pixel of what Chromium measured" {
  parts: List<Html> = [
    svg.text(xy(0.0, 0.0), "Omar’s toy astronaut", svg.Font { size: 16, is_bold: true }),
    svg.text(xy(0.0, 0.0), "on the greenhouse, 2000", svg.Font { size: 14 }),
  ]
  marks = read_parts(parts, :dejavu_sans)
  expect (marks[0].area.right - 193.5).abs() < 1.0 and (marks[1].area.right - 176.5).abs() < 1.0
}

test "words are read back as they were given, even with markup or two spaces in a row" {
  words = each("Smith & Sons <rear>", "\"D'Arcy\" &amp;", "14  Larch   Avenue")
  expect only(read_parts([svg.text(xy(0.0, 0.0), words, svg.Font { size: 12 })])).says(words)
}

test "each line of a text is read in its own place, in the font of the whole" {
  font = svg.Font { size: 12, anchor: :middle }
  expect read_parts([svg.lines(xy(50.0, 9.0), ["For", "Mémé & Pop"], 21.0, font)]) == read_parts([
    svg.text(xy(50.0, 9.0), "For", font),
    svg.text(xy(50.0, 30.0), "Mémé & Pop", font),
  ])
}
