// Draws shapes that are given in the garden's own space.
import markup
import ./space { Block, Point, at }
import ./svg { Paint, Pixel, outlined }
import ./view { project }

pub fn face(corners: [Point], paint: Paint) -> Html { svg.polygon(corners.map(project), paint) }

pub fn wire(points: [Point], paint: Paint) -> Html { svg.line(points.map(project), paint) }

pub fn level(block: Block, z: Int, paint: Paint) -> Html {
  Block { left, right, far, near, .. } = block
  face([at(left, far, z), at(right, far, z), at(right, near, z), at(left, near, z)], paint)
}

// An upright rectangle that stands on the line between two points.
pub fn wall(from: Point, to: Point, height: Int, paint: Paint) -> Html {
  face([from, to, to.plus(0, 0, height), from.plus(0, 0, height)], paint)
}

pub fn on_circle(center: Point, radius: Int, degrees: Int) -> Pixel {
  (middle, angle) = (project(center), F64(degrees).to_radians())
  (along_x, along_y) = (project(center.plus(radius, 0)), project(center.plus(0, radius)))
  middle.plus(
    (along_x.x - middle.x) * angle.cos() + (along_y.x - middle.x) * angle.sin(),
    (along_x.y - middle.y) * angle.cos() + (along_y.y - middle.y) * angle.sin(),
  )
}

pub fn disc_edge(center: Point, radius: Int) -> List<Pixel> {
  List.filled_by(40, step => on_circle(center, radius, step * 9))
}

pub fn disc(center: Point, radius: Int, paint: Paint) -> Html {
  svg.polygon(disc_edge(center, radius), paint)
}

// The side of an upright cylinder. The half that shows begins at a bearing of -27 degrees.
pub fn drum(base: Point, radius: Int, height: Int, paint: Paint) -> Html {
  foot = List.filled_by(13, step => on_circle(base, radius, step * 15 - 27))
  rim = List.filled_by(13, step => on_circle(base.plus(0, 0, height), radius, step * 15 - 27))
  svg.polygon(foot + rim.reversed(), paint)
}

pub data Colors { front: Text, side: Text, roof: Text }

// A building whose ridge runs from left to right, so that it shows us its eaves.
pub fn eaves_on(block: Block, eaves: Int, colors: Colors) -> Html {
  Block { left, right, far, near, top } = block
  (ridge_left, ridge_right) = (at(left, block.center().y, top), at(right, block.center().y, top))
  Html.join([
    face(
      [at(left, far, eaves), at(right, far, eaves), ridge_right, ridge_left],
      outlined(colors.roof),
    ),
    wall(at(left, near), at(right, near), eaves, outlined(colors.front)),
    face(
      [at(right, near), at(right, far), at(right, far, eaves), ridge_right, at(right, near, eaves)],
      outlined(colors.side),
    ),
    face(
      [at(left, near, eaves), at(right, near, eaves), ridge_right, ridge_left],
      outlined(colors.roof),
    ),
  ])
}

// A building whose ridge runs toward us, so that it shows us its gable.
pub fn gable_on(block: Block, eaves: Int, colors: Colors) -> Html {
  Block { left, right, far, near, top } = block
  (ridge_far, ridge_near) = (at(block.center().x, far, top), at(block.center().x, near, top))
  Html.join([
    face(
      [at(left, near, eaves), at(left, far, eaves), ridge_far, ridge_near],
      outlined(colors.roof),
    ),
    wall(at(right, near), at(right, far), eaves, outlined(colors.side)),
    face(
      [at(left, near), at(right, near), at(right, near, eaves), ridge_near, at(left, near, eaves)],
      outlined(colors.front),
    ),
    face(
      [at(right, near, eaves), at(right, far, eaves), ridge_far, ridge_near],
      outlined(colors.roof),
    ),
  ])
}
