// For tests: follows the outline of an SVG path, as a browser would.
import math { tau }
import scan { Scanner }
import ./geometry { between }
import ./svg { Pixel, xy }

const curve_steps = 12
const digits = ascii_set("0123456789.")

// Returns each corner of the path, and points along each of its curves.
pub fn follow(outline: Str) -> List<Pixel> {
  var scanner = scan.new(outline), points = List<Pixel>()
  var pen = xy(0.0, 0.0), start = pen, last_control = pen
  while scanner.peek_byte() is some(command) {
    _ = scanner.next()
    origin = if command is 'a'..='z' { pen } else { xy(0.0, 0.0) }
    var control: Pixel? = none
    points += match (command.lower_ascii(), numbers(edit scanner)[..]) {
      ('m' | 'l', [x, y]) => [origin.plus(x, y)]
      ('h', [x]) => [xy(origin.x + x, pen.y)]
      ('v', [y]) => [xy(pen.x, origin.y + y)]
      ('z', []) => [start]
      ('q', [a, b, x, y]) => curve([pen, origin.plus(a, b), origin.plus(x, y)])
      ('c', [a, b, c, d, x, y]) => {
        control = origin.plus(c, d)
        curve([pen, origin.plus(a, b), origin.plus(c, d), origin.plus(x, y)])
      }
      ('s', [c, d, x, y]) => {
        control = origin.plus(c, d)
        curve([pen, between(last_control, pen, 2.0), origin.plus(c, d), origin.plus(x, y)])
      }
      ('a', [width, height, tilt, large, sweep, x, y]) if tilt == 0.0 =>
        ellipse(pen, origin.plus(x, y), xy(width, height), large == 1.0, sweep == 1.0)
      else => panic("can't follow the path {outline}")
    }

    pen = points[points.size - 1]
    last_control = control else pen
    if command is 'm' | 'M' { start = pen }
  }

  points
}

pub fn numbers(edit scanner: Scanner) -> List<F64> {
  var found = List<F64>()
  loop {
    scanner.skip_while(" ")
    sign = if scanner.eat("-") { -1.0 } else { 1.0 }
    found.push(sign * (scanner.eat_while(digits).to_float() else return found))
  }
}

fn curve(controls: [Pixel]) -> List<Pixel> {
  List.filled_by(curve_steps, step => {
    var points = copy controls
    for last in reverse 1..points.size {
      for index in 0..last {
        points[index] = between(points[index], points[index + 1], F64(step + 1) / F64(curve_steps))
      }
    }

    points[0]
  })
}

// This works in a space that's stretched so that the ellipse is a circle.
fn ellipse(
  from: Pixel,
  to: Pixel,
  radii: Pixel,
  is_large: Bool,
  is_clockwise: Bool,
) -> List<Pixel> {
  (x, y) = ((to.x - from.x) / radii.x / 2.0, (to.y - from.y) / radii.y / 2.0)
  half_chord = x.hypot(y)
  radius = max(1.0, half_chord)
  aside = (radius.powi(2) - half_chord.powi(2)).sqrt() / half_chord
    * if is_large == is_clockwise { -1.0 } else { 1.0 }
  center = xy(x - y * aside, y + x * aside)
  short_way = 2.0 * (half_chord / radius).asin()
  sweep = (if is_large { tau - short_way } else { short_way })
    * if is_clockwise { 1.0 } else { -1.0 }
  List.filled_by(curve_steps, step => {
    angle = (-center.y).atan2(-center.x) + sweep * F64(step + 1) / F64(curve_steps)
    from.plus(
      (center.x + radius * angle.cos()) * radii.x,
      (center.y + radius * angle.sin()) * radii.y,
    )
  })
}

fn passes(outline: Str, x: F64, y: F64) -> Bool {
  follow(outline).any(point => point.distance(xy(x, y)) < 0.001)
}

test "lines are followed, with absolute and relative steps" {
  expect follow("M1 2h3V7l-1.5-2Z").map(point => "{point}") == ["1 2", "4 2", "4 7", "2.5 5", "1 2"]
}

test "curves are followed through their middles" {
  expect passes("M0 0Q10 20 20 0", 10.0, 10.0)
  expect passes("M0 0C0 8 10 8 10 0S20-8 20 0", 15.0, -6.0)
  expect passes("M0 0a10 4 0 0 1 20 0", 10.0, -4.0) and passes("M0 0a1 1 0 0 0 20 0", 10.0, 10.0)
  expect passes("M0 0A5 5 0 0 1 8 0", 4.0, -2.0) and passes("M0 0A5 5 0 1 1 8 0", 4.0, -8.0)
}
