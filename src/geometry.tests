// For tests: areas, lines and polygons on paper, worked out apart from the program's own geometry.
import ./svg { Pixel, xy }

pub data Area { left: F64, top: F64, right: F64, bottom: F64 }

pub fn around(points: [Pixel]) -> Area {
  var area = Area { left: points[0].x, top: points[0].y, right: points[0].x, bottom: points[0].y }
  for point in points {
    (area.left, area.right) = (min(area.left, point.x), max(area.right, point.x))
    (area.top, area.bottom) = (min(area.top, point.y), max(area.bottom, point.y))
  }

  area
}

pub fn Area.center(self) -> Pixel { xy((@left + @right) / 2.0, (@top + @bottom) / 2.0) }

pub fn Area.width(self) -> F64 { @right - @left }

pub fn Area.height(self) -> F64 { @bottom - @top }

pub fn Area.widened(self, by: F64) -> Area {
  Area { left: @left - by, top: @top - by, right: @right + by, bottom: @bottom + by }
}

// This is 0 for a pixel that's inside.
pub fn Area.distance(self, pixel: Pixel) -> F64 {
  pixel.distance(xy(pixel.x.clamp(@left, @right), pixel.y.clamp(@top, @bottom)))
}

pub fn Area.holds(self, other: Area) -> Bool {
  @left <= other.left and other.right <= @right and @top <= other.top and other.bottom <= @bottom
}

pub fn Area.overlaps(self, other: Area) -> Bool {
  @left < other.right and other.left < @right and @top < other.bottom and other.top < @bottom
}

pub fn box(corner: Pixel, width: F64, height: F64) -> List<Pixel> {
  [corner, corner.plus(width, 0.0), corner.plus(width, height), corner.plus(0.0, height)]
}

pub fn between(from: Pixel, to: Pixel, share: F64) -> Pixel {
  from.plus((to.x - from.x) * share, (to.y - from.y) * share)
}

// How far the pixel is from the nearest point of a line with corners.
pub fn distance_to_line(pixel: Pixel, line: [Pixel]) -> F64 {
  var least = pixel.distance(line[0])
  for index in 1..line.size {
    (from, to) = (line[index - 1], line[index])
    if from == to { continue }

    along = (pixel.x - from.x) * (to.x - from.x) + (pixel.y - from.y) * (to.y - from.y)
    share = (along / from.distance(to).powi(2)).clamp(0.0, 1.0)
    least = min(least, pixel.distance(between(from, to, share)))
  }

  least
}

// A pixel is inside a polygon if a ray from it crosses the edge an odd number of times.
pub fn is_in_polygon(pixel: Pixel, corners: [Pixel]) -> Bool {
  var is_inside = false
  for index, from in corners {
    to = corners[(index + 1) % corners.size]
    if (from.y > pixel.y) != (to.y > pixel.y)
        and pixel.x < from.x + (to.x - from.x) * (pixel.y - from.y) / (to.y - from.y) {
      is_inside = not is_inside
    }
  }

  is_inside
}
