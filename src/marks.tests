// For tests: reads finished SVG back as marks on paper, so that a test sees what a reader would. It
// panics at a tag or an attribute that it doesn't know, since that might move or hide something.
import markup
import scan
import ./outlines
import ./svg { Pixel, xy }

pub data Area { left: F64, top: F64, right: F64, bottom: F64 }

pub fn around(points: [Pixel]) -> Area {
  var area = Area { left: points[0].x, top: points[0].y, right: points[0].x, bottom: points[0].y }
  for point in points {
    (area.left, area.right) = (min(area.left, point.x), max(area.right, point.x))
    (area.top, area.bottom) = (min(area.top, point.y), max(area.bottom, point.y))
  }

  area
}

pub fn Area.center(self) -> Pixel { xy((@left + @right) / 2.0, (@top + @bottom) / 2.0) }

pub fn Area.width(self) -> F64 { @right - @left }

pub fn Area.height(self) -> F64 { @bottom - @top }

pub fn Area.widened(self, by: F64) -> Area {
  Area { left: @left - by, top: @top - by, right: @right + by, bottom: @bottom + by }
}

// This is 0 for a pixel that's inside.
pub fn Area.distance(self, pixel: Pixel) -> F64 {
  pixel.distance(xy(pixel.x.clamp(@left, @right), pixel.y.clamp(@top, @bottom)))
}

pub fn Area.holds(self, other: Area) -> Bool {
  @left <= other.left and other.right <= @right and @top <= other.top and other.bottom <= @bottom
}

pub fn Area.overlaps(self, other: Area) -> Bool {
  @left < other.right and other.left < @right and @top < other.bottom and other.top < @bottom
}

// The font that a reader's machine sets the words in. Arial and Liberation Sans are as wide as
// Helvetica. `ascent` is the height of a tall letter, and `tailed` has those that go below the
// line.
pub table Typeface | ascent: F64 | tailed: Str {
  helvetica        | 0.74        | "gjpqyQ,;()[]\{}|_@$"
  dejavu_sans      | 0.76        | "gjpqyJQ,;()[]\{}|_@$/\\"
}

pub type Shape = path | rect | circle | text

// Every length and position is in the card's own pixels.
pub data Mark {
  shape: Shape,
  source: Text,         // a path's outline as it's written, or a text's words
  points: List<Pixel>,  // around its edge
  area: Area,           // around those points
  fill: Text,
  stroke: Text,
  stroke_width: F64,
  font_size: F64,  // 0 for a shape
  title: Text,     // of the group that it's in, if that has one
  window: Area?,   // what it's cut off by
}

pub fn Mark.center(self) -> Pixel { @area.center() }

pub fn Mark.says(self, words: Str) -> Bool { @shape is :text and @source == words }

// Whether the pixel is inside the mark's edge, which it is if a ray from it crosses that an odd
// number of times.
pub fn Mark.surrounds(self, pixel: Pixel) -> Bool {
  if @area.distance(pixel) > 0.0 { return false }

  var is_inside = false
  for index, from in @points {
    to = @points[(index + 1) % @points.size]
    if (from.y > pixel.y) != (to.y > pixel.y)
        and pixel.x < from.x + (to.x - from.x) * (pixel.y - from.y) / (to.y - from.y) {
      is_inside = not is_inside
    }
  }

  is_inside
}

// How far the pixel is from the nearest point of a line with corners.
pub fn distance_to_line(pixel: Pixel, line: [Pixel]) -> F64 {
  var least = pixel.distance(line[0])
  for index in 1..line.size {
    (from, to) = (line[index - 1], line[index])
    if from == to { continue }

    along = (pixel.x - from.x) * (to.x - from.x) + (pixel.y - from.y) * (to.y - from.y)
    share = (along / from.distance(to).powi(2)).clamp(0.0, 1.0)
    least = min(least, pixel.distance(outlines.between(from, to, share)))
  }

  least
}

// How far the pixel is from the mark's paint, counting its outline. This is 0 or less on it.
pub fn Mark.distance(self, pixel: Pixel) -> F64 {
  bare = match @shape {
    :circle => @center().distance(pixel) - @area.width() / 2.0
    :rect | :text => @area.distance(pixel)
    :path => if @fill != "none" and @surrounds(pixel) {
      0.0
    } else {
      distance_to_line(pixel, @points)
    }
  }

  bare - @stroke_width / 2.0
}

// Where a group has been put.
data Frame { origin: Pixel, degrees: F64 = 0.0, scale: F64 = 1.0, title: Text = "", window: Area? }

fn Frame.on_card(self, point: Pixel) -> Pixel {
  @origin.toward(@degrees, point.x * @scale).toward(@degrees + 90.0, point.y * @scale)
}

data Tag { name: Text, attributes: Map<Text, Text> }

const known_attributes = [
  "cx", "cy", "d", "fill", "font-family", "font-size", "font-weight", "height", "r", "rx", "stroke",
  "stroke-linecap", "stroke-linejoin", "stroke-width", "text-anchor",
  "transform", "viewBox", "width", "x", "xml:space", "xmlns", "y",
]

fn Tag.new(source: Str) -> Tag {
  (name, rest) = source.cut(' ')
  parts = (rest else "").split('\'').list()
  var attributes = Map<Text, Text>()
  for index in 1..parts.size by 2 {
    key = parts[index - 1].trim().trim_suffix("=")
    if not known_attributes.has(key) { panic("can't read the attribute {key}") }
    attributes[key] = parts[index]
  }

  Tag { name, attributes }
}

fn Tag.text(self, key: Str) -> Text { @attributes.get(key) else "" }

fn Tag.number(self, key: Str) -> F64 { @text(key).to_float() else panic("{key} isn't a number") }

// Returns the words that a browser shows for what's written after the tag.
fn Tag.shown(self, written: Str) -> Text {
  var words = Text(written)
  if @text("xml:space") != "preserve" { words = written.words().list().join(" ") }
  for (entity, letter) in [("lt", "<"), ("gt", ">"), ("quot", "\""), ("#39", "'"), ("amp", "&")] {
    words = words.replace("&{entity};", letter)
  }

  words
}

fn Tag.corners(self) -> List<Pixel> {
  box(xy(@number("x"), @number("y")), @number("width"), @number("height"))
}

fn box(corner: Pixel, width: F64, height: F64) -> List<Pixel> {
  [corner, corner.plus(width, 0.0), corner.plus(width, height), corner.plus(0.0, height)]
}

fn Frame.inside(self, tag: Tag) -> Frame {
  if tag.name == "svg" and not tag.attributes.has("xmlns") {
    if tag.text("viewBox") != ["x", "y", "width", "height"].map(key => tag.text(key)).join(" ") {
      panic("can't read a window that moves or scales what's in it")
    }

    return Frame { ..self, window: around(tag.corners().map(corner => @on_card(corner))) }
  }

  var frame = self
  for step in tag.text("transform").split(')').filter(step => not step.is_empty()) {
    (name, arguments) = step.trim().cut('(')
    var scanner = scan.new(arguments else "")
    match (name, outlines.numbers(edit scanner)[..]) {
      ("translate", [x, y]) => frame.origin = frame.on_card(xy(x, y))
      ("rotate", [degrees]) => frame.degrees += degrees
      ("scale", [factor]) => frame.scale *= factor
      else => panic("can't read the transform {step}")
    }
  }

  frame
}

// Returns the marks in the order that they're painted. Each line of a text is a mark of its own.
pub fn read_svg(picture: Str, typeface: Typeface = :helvetica) -> List<Mark> {
  var frames: List<Frame> = [Frame { origin: xy(0.0, 0.0), window: none }], marks = List<Mark>()
  var open_text = ""  // the tag that the next lines take their font from
  for piece in picture.split('<').list()[1..] {
    (source, some(written)) = piece.cut('>') else panic("a tag isn't closed")
    if source.starts_with("text ") and written.is_empty() {
      open_text = source
      continue
    }

    tag = Tag(if source.strip_prefix("tspan") is some(place) { open_text + place } else { source })
    (words, top) = (tag.shown(written), frames.size - 1)
    match tag.name {
      "svg" | "g" => frames.push(frames[top].inside(tag))
      "/svg" | "/g" => _ = frames.pop()
      "title" => if top > 1 { frames[top].title = words }
      "/title" | "/text" | "/tspan" => {}
      else => if frames[top].mark(tag, words, typeface) is some(mark) { marks.push(mark) }
    }
  }

  if frames.size != 1 { panic("a group isn't closed") }
  marks
}

pub fn read_parts(parts: [Html], typeface: Typeface = :helvetica) -> List<Mark> {
  read_svg(svg.document(1, 1, "", parts), typeface)
}

// Returns none for an empty path.
fn Frame.mark(self, tag: Tag, words: Str, typeface: Typeface) -> Mark? {
  shape = Shape.from_name(tag.name) else panic("can't read the tag {tag.name}")
  edge = match shape {
    :path => outlines.follow(tag.text("d"))
    :rect => tag.corners()
    :circle => svg.ring(xy(tag.number("cx"), tag.number("cy")), tag.number("r"), 16)
    :text => text_corners(tag, words, typeface)
  }

  points = edge.map(point => @on_card(point))
  if points.is_empty() { return none }
  Mark {
    shape,
    source: if shape is :text { words } else { tag.text("d") },
    area: around(points),
    points,
    fill: tag.text("fill"),
    stroke: tag.text("stroke"),
    stroke_width: if shape is :text { 0.0 } else { tag.number("stroke-width") * @scale },
    font_size: if shape is :text { tag.number("font-size") * @scale } else { 0.0 },
    title: @title,
    window: @window,
  }
}

fn text_corners(tag: Tag, words: Str, typeface: Typeface) -> List<Pixel> {
  size = tag.number("font-size")
  is_bold = tag.text("font-weight") == "700"
  widths = match typeface {
    :helvetica => if is_bold { bold_widths } else { plain_widths }
    :dejavu_sans => if is_bold { dejavu_bold_widths } else { dejavu_plain_widths }
  }

  accented = match typeface {
    :helvetica => if is_bold { accented_widths } else { plain_accented_widths }
    :dejavu_sans => if is_bold { dejavu_accented_widths } else { dejavu_plain_accented_widths }
  }

  width = size / 1000.0 * F64(words.char_list().sum(letter => match letter {
    ' '..='~' => widths[Int(letter) - 32]
    '’' => widths[95]
    '–' => widths[96]
    'À'..='ſ' => accented[Int(letter) - 0xc0]
    else => panic("the width of {letter} isn't known")
  }))

  before = match tag.text("text-anchor") {
    "start" => 0.0
    "middle" => width / 2.0
    "end" => width
    else => panic("a text has no anchor")
  }

  // Any accent is taken to reach as high as the ring of a Ů, and as low as the comma of a Ģ.
  (ascent, tail) = if words.char_list().any(letter => letter is 'À'..='ſ') {
    (0.97, 0.24)
  } else {
    (typeface.ascent, if words.bytes.any(byte => typeface.tailed.has(byte)) { 0.22 } else { 0.0 })
  }

  box(xy(tag.number("x") - before, tag.number("y") - ascent * size), width, (ascent + tail) * size)
}

// Helvetica's widths and then DejaVu Sans's, in thousandths of the font's size. They're for ASCII
// from the space on, and then the apostrophe and the dash.
const plain_widths = [
  278, 278, 355, 556, 556, 889, 667, 191, 333, 333, 389, 584, 278, 333, 278, 278, 556, 556, 556,
  556, 556, 556, 556, 556, 556, 556, 278, 278, 584, 584, 584, 556, 1015, 667, 667, 722, 722, 667,
  611, 778, 722, 278, 500, 667, 556, 833, 722, 778, 667, 778, 722, 667, 611, 722, 667, 944, 667,
  667, 611, 278, 278, 278, 469, 556, 333, 556, 556, 500, 556, 556, 278, 556, 556, 222, 222, 500,
  222, 833, 556, 556, 556, 556, 333, 500, 278, 556, 500, 722, 500, 500, 500, 334, 260, 334, 584,
  222, 556,
]

const bold_widths = [
  278, 333, 474, 556, 556, 889, 722, 238, 333, 333, 389, 584, 278, 333, 278, 278, 556, 556, 556,
  556, 556, 556, 556, 556, 556, 556, 333, 333, 584, 584, 584, 611, 975, 722, 722, 722, 722, 667,
  611, 778, 722, 278, 556, 722, 611, 833, 722, 778, 667, 778, 722, 667, 611, 722, 667, 944, 667,
  667, 611, 333, 278, 333, 584, 556, 333, 556, 611, 556, 611, 556, 333, 611, 611, 278, 278, 556,
  278, 889, 611, 611, 611, 611, 389, 556, 333, 611, 556, 778, 556, 556, 500, 389, 280, 389, 584,
  278, 556,
]

const dejavu_plain_widths = [
  318, 401, 460, 838, 636, 950, 780, 275, 390, 390, 500, 838, 318, 361, 318, 337, 636, 636, 636,
  636, 636, 636, 636, 636, 636, 636, 337, 337, 838, 838, 838, 531, 1000, 684, 686, 698, 770, 632,
  575, 775, 752, 295, 295, 656, 557, 863, 748, 787, 603, 787, 695, 635, 611, 732, 684, 989, 685,
  611, 685, 390, 337, 390, 838, 500, 500, 613, 635, 550, 635, 615, 352, 635, 634, 278, 278, 579,
  278, 974, 634, 612, 635, 635, 411, 521, 392, 634, 592, 818, 592, 592, 525, 636, 337, 636, 838,
  318, 500,
]

const dejavu_bold_widths = [
  348, 456, 521, 838, 696, 1002, 872, 306, 457, 457, 523, 838, 380, 415, 380, 365, 696, 696, 696,
  696, 696, 696, 696, 696, 696, 696, 400, 400, 838, 838, 838, 580, 1000, 774, 762, 734, 830, 683,
  683, 821, 837, 372, 372, 775, 637, 995, 837, 850, 733, 850, 770, 720, 682, 812, 774, 1103, 771,
  724, 725, 457, 365, 457, 838, 500, 500, 675, 716, 593, 716, 678, 435, 716, 712, 343, 343, 665,
  343, 1042, 712, 687, 716, 716, 493, 595, 478, 712, 652, 924, 645, 652, 582, 712, 365, 712, 838,
  380, 500,
]

// These are for U+00C0 to U+017F, in bold. Helvetica's are taken from Liberation Sans.
const accented_widths = [
  722, 722, 722, 722, 722, 722, 1000, 722, 667, 667, 667, 667, 278, 278, 278, 278, 722, 722, 778,
  778, 778, 778, 778, 584, 778, 722, 722, 722, 722, 667, 667, 611, 556, 556, 556, 556, 556, 556,
  889, 556, 556, 556, 556, 556, 278, 278, 278, 278, 611, 611, 611, 611, 611, 611, 611, 549, 611,
  611, 611, 611, 611, 556, 611, 556, 722, 556, 722, 556, 722, 556, 722, 556, 722, 556, 722, 556,
  722, 556, 722, 719, 722, 611, 667, 556, 667, 556, 667, 556, 667, 556, 667, 556, 778, 611, 778,
  611, 778, 611, 778, 611, 722, 611, 722, 611, 278, 278, 278, 278, 278, 278, 278, 278, 278, 278,
  785, 556, 556, 278, 722, 556, 556, 611, 278, 611, 278, 611, 385, 611, 479, 611, 278, 722, 611,
  722, 611, 722, 611, 708, 723, 611, 778, 611, 778, 611, 778, 611, 1000, 944, 722, 389, 722, 389,
  722, 389, 667, 556, 667, 556, 667, 556, 667, 556, 611, 333, 611, 479, 611, 333, 722, 611, 722,
  611, 722, 611, 722, 611, 722, 611, 722, 611, 944, 778, 667, 556, 667, 611, 500, 611, 500, 611,
  500, 278,
]

const dejavu_accented_widths = [
  774, 774, 774, 774, 774, 774, 1085, 734, 683, 683, 683, 683, 372, 372, 372, 372, 838, 837, 850,
  850, 850, 850, 850, 838, 850, 812, 812, 812, 812, 724, 738, 719, 675, 675, 675, 675, 675, 675,
  1048, 593, 678, 678, 678, 678, 343, 343, 343, 343, 687, 712, 687, 687, 687, 687, 687, 838, 687,
  712, 712, 712, 712, 652, 716, 652, 774, 675, 774, 675, 774, 675, 734, 593, 734, 593, 734, 593,
  734, 593, 830, 716, 838, 716, 683, 678, 683, 678, 683, 678, 683, 678, 683, 678, 821, 716, 821,
  716, 821, 716, 821, 716, 837, 712, 974, 790, 372, 343, 372, 343, 372, 343, 372, 343, 372, 343,
  744, 686, 372, 343, 775, 665, 665, 637, 343, 637, 343, 637, 479, 637, 557, 642, 371, 837, 712,
  837, 712, 837, 712, 983, 837, 712, 850, 687, 850, 687, 850, 687, 1167, 1094, 770, 493, 770, 493,
  770, 493, 720, 595, 720, 595, 720, 595, 720, 595, 682, 478, 682, 478, 682, 478, 812, 712, 812,
  712, 812, 712, 812, 712, 812, 712, 812, 712, 1103, 924, 724, 652, 724, 725, 582, 725, 582, 725,
  582, 435,
]

// These are for the same letters, when they aren't bold.
const plain_accented_widths = [
  667, 667, 667, 667, 667, 667, 1000, 722, 667, 667, 667, 667, 278, 278, 278, 278, 722, 722, 778,
  778, 778, 778, 778, 584, 778, 722, 722, 722, 722, 667, 667, 611, 556, 556, 556, 556, 556, 556,
  889, 500, 556, 556, 556, 556, 278, 278, 278, 278, 556, 556, 556, 556, 556, 556, 556, 549, 611,
  556, 556, 556, 556, 500, 556, 500, 667, 556, 667, 556, 667, 556, 722, 500, 722, 500, 722, 500,
  722, 500, 722, 615, 722, 556, 667, 556, 667, 556, 667, 556, 667, 556, 667, 556, 778, 556, 778,
  556, 778, 556, 778, 556, 722, 556, 722, 556, 278, 278, 278, 278, 278, 278, 278, 222, 278, 278,
  735, 444, 500, 222, 667, 500, 500, 556, 222, 556, 222, 556, 292, 556, 334, 556, 222, 722, 556,
  722, 556, 722, 556, 604, 723, 556, 778, 556, 778, 556, 778, 556, 1000, 944, 722, 333, 722, 333,
  722, 333, 667, 500, 667, 500, 667, 500, 667, 500, 611, 278, 611, 375, 611, 278, 722, 556, 722,
  556, 722, 556, 722, 556, 722, 556, 722, 556, 944, 722, 667, 500, 667, 611, 500, 611, 500, 611,
  500, 222,
]

const dejavu_plain_accented_widths = [
  684, 684, 684, 684, 684, 684, 974, 698, 632, 632, 632, 632, 295, 295, 295, 295, 775, 748, 787,
  787, 787, 787, 787, 838, 787, 732, 732, 732, 732, 611, 605, 630, 613, 613, 613, 613, 613, 613,
  982, 550, 615, 615, 615, 615, 278, 278, 278, 278, 612, 634, 612, 612, 612, 612, 612, 838, 612,
  634, 634, 634, 634, 592, 635, 592, 684, 613, 684, 613, 684, 613, 698, 550, 698, 550, 698, 550,
  698, 550, 770, 635, 775, 635, 632, 615, 632, 615, 632, 615, 632, 615, 632, 615, 775, 635, 775,
  635, 775, 635, 775, 635, 752, 634, 916, 695, 295, 278, 295, 278, 295, 278, 295, 278, 295, 278,
  590, 556, 295, 278, 656, 579, 579, 557, 278, 557, 278, 557, 375, 557, 342, 562, 284, 748, 634,
  748, 634, 748, 634, 813, 748, 634, 787, 612, 787, 612, 787, 612, 1070, 1023, 695, 411, 695, 411,
  695, 411, 635, 521, 635, 521, 635, 521, 635, 521, 611, 392, 611, 392, 611, 392, 732, 634, 732,
  634, 732, 634, 732, 634, 732, 634, 732, 634, 989, 818, 611, 592, 611, 685, 525, 685, 525, 685,
  525, 352,
]

pub fn area_of(marks: [Mark]) -> Area { around(marks.flat_map(mark => mark.points)) }

// Returns each place where these parts have been drawn whole, at any position and size.
pub fn copies_of(parts: [Html], marks: [Mark]) -> List<List<Mark>> {
  wanted = read_parts(parts)
  var found = List<List<Mark>>()
  for start in 0..=marks.size - wanted.size {
    is_copy = every index, mark in wanted {
      marks[start + index].source == mark.source and marks[start + index].fill == mark.fill
    }

    if is_copy { found.push(copy marks[start..start + wanted.size]) }
  }

  found
}

// Finds a drawing, which has to be just where its own points say.
pub fn unmoved(drawing: Html, marks: [Mark]) -> List<Mark> {
  wanted = read_parts([drawing])
  only(copies_of([drawing], marks).filter(found => found[0].points == wanted[0].points))
}

pub fn is_among(drawing: [Mark], marks: [Mark]) -> Bool {
  marks.any(mark => mark.points == drawing[0].points)
}

pub fn only<T: Copy>(items: [T]) -> T {
  [item] = items else panic("expected one, and found {items.size}")
  item
}

pub fn nearest(marks: [Mark], pixel: Pixel) -> Mark {
  marks.min_by(mark => mark.area.distance(pixel)) else panic("there are no such marks")
}

test "a mark is moved, turned and scaled by each group that it's in" {
  dot = svg.circle(xy(10.0, 0.0), 3.0, svg.outlined("red", 1.0))
  turned = svg.placed(xy(5.0, 0.0), [dot], scale: 2.0, degrees: 90.0)
  [mark] = read_parts([svg.titled("Sock", [svg.placed(xy(100.0, 50.0), [turned])])])[..]
    else panic("there's one mark")
  expect "{mark.center()}" == "105 70" and mark.area.width().round() == 12.0
  expect mark.fill == "red" and mark.stroke_width == 2.0 and mark.title == "Sock"
}

test "a mark surrounds what's inside its edge, and not all of the area around it" {
  wedge = svg.polygon([xy(0.0, 0.0), xy(10.0, 0.0), xy(0.0, 10.0)], svg.flat("red"))
  mark = only(read_parts([wedge]))
  expect mark.surrounds(xy(4.0, 4.0)) and not mark.surrounds(each(xy(6.0, 6.0), xy(-1.0, 4.0)))
}

test "a mark is as far away as the nearest of its paint" {
  wedge = svg.polygon([xy(0.0, 0.0), xy(10.0, 0.0), xy(0.0, 10.0)], svg.outlined("red", 2.0))
  mark = only(read_parts([wedge]))
  expect mark.distance(xy(5.0, -4.0)) == 3.0 and mark.distance(xy(13.0, -4.0)) == 4.0
  expect mark.distance(xy(3.0, 3.0)) < 0.0
}

test "words are as wide as Chromium measured them" {
  marks = read_parts([
    svg.text(xy(0.0, 0.0), "Omar’s toy astronaut", svg.Font { size: 16, is_bold: true }),
    svg.text(xy(0.0, 0.0), "on the greenhouse, 2000", svg.Font { size: 14, anchor: :end }),
  ])

  // Chromium tucks the s under the apostrophe, and so takes 160.9 for the first.
  expect 160.9 <= marks[0].area.right < 162.0 and (marks[1].area.left + 155.7).abs() < 0.1
}

test "words in DejaVu Sans are within a pixel of what Chromium measured" {
  parts: List<Html> = [
    svg.text(xy(0.0, 0.0), "Omar’s toy astronaut", svg.Font { size: 16, is_bold: true }),
    svg.text(xy(0.0, 0.0), "on the greenhouse, 2000", svg.Font { size: 14 }),
  ]
  marks = read_parts(parts, :dejavu_sans)
  expect (marks[0].area.right - 193.5).abs() < 1.0 and (marks[1].area.right - 176.5).abs() < 1.0
}

test "words are read back as they were given, even with markup or two spaces in a row" {
  words = each("Smith & Sons <rear>", "\"D'Arcy\" &amp;", "14  Larch   Avenue")
  expect only(read_parts([svg.text(xy(0.0, 0.0), words, svg.Font { size: 12 })])).says(words)
}

test "each line of a text is read in its own place, in the font of the whole" {
  font = svg.Font { size: 12, anchor: :middle }
  expect read_parts([svg.lines(xy(50.0, 9.0), ["For", "Mémé & Pop"], 21.0, font)]) == read_parts([
    svg.text(xy(50.0, 9.0), "For", font),
    svg.text(xy(50.0, 30.0), "Mémé & Pop", font),
  ])
}
