// Draws the things that stand in a garden, each within its block.
import markup
import ./garden { Fixture, Kind, Tree }
import ./solids { Colors, disc, drum, face, level, wall, wire }
import ./space { Block, Point, at, spaced }
import ./svg { Pixel, flat, ink, outlined, pen, white }
import ./view { project }

pub const leaf = "#7fb069"
pub const dark_leaf = "#5d9455"
pub const privet = "#aec878"
pub const dark_privet = "#8aab5c"
pub const wood = "#e3c79c"
pub const bark = "#96714f"
pub const water = "#a5d6ea"
pub const glass = "#d9eff2"
pub const stone = "#dcdcd5"
pub const mat = "#39434f"
pub const lamplight = "#ffdf70"
pub const padding = "#8fb8d8"

// The drawings share these sizes with the shapes that stand for them in shapes.stet, so changing
// one can give a seed other furniture or other arcs. They're in centimeters.
pub const shed_eaves = 195
pub const greenhouse_eaves = 160
pub const doghouse_eaves = 72
pub const hedge_inset = 18  // The leaves bulge out from a block that's this much smaller.
pub const barrel_radius = 42
pub const birdbath_foot_radius = 30
pub const birdbath_stem_radius = 11
pub const birdbath_bowl_radius = 50

// A pond is two round pools. The radius takes in the stone rim.
pub data Pool { center: Point, radius: Int }

pub fn pools(block: Block) -> (Pool, Pool) {
  (
    Pool { center: block.center().plus(-30, 0), radius: 105 },
    Pool { center: block.center().plus(60, 20), radius: 75 },
  )
}

pub fn draw(fixture: Fixture) -> Html {
  block = fixture.block
  match fixture.kind {
    :house => house(fixture)
    :gutter => gutter(block)
    :fence => fence(block)
    :hedge => hedge(block)
    :trampoline => trampoline(block)
    :shed => shed(block, fixture.look)
    :greenhouse => greenhouse(block)
    :pond => pond(block)
    :cabbages => bed(block, cabbage)
    :flowers => bed(block, tulip)
    :birdbath => birdbath(block)
    :barrel => barrel(block)
    :doghouse => doghouse(block)
  }
}

const home_colors = [
  Colors { front: "#fbeed2", side: "#e6d3ad", roof: "#c98b73" },
  Colors { front: "#f6ddd0", side: "#e0bfae", roof: "#7f8f9f" },
  Colors { front: "#dfebf2", side: "#bfd2df", roof: "#a08a7c" },
]

const neighbor_colors = Colors { front: "#f5f4ef", side: "#dfdfd9", roof: "#c3c9cd" }

pub fn house_paint(fixture: Fixture) -> Colors {
  if fixture.is_next_door() { neighbor_colors } else { home_colors[fixture.look % 3] }
}

// The family's house is the one in color, with a light left on.
fn house(fixture: Fixture) -> Html {
  Fixture { block, look, .. } = fixture
  is_home = not fixture.is_next_door()
  colors = house_paint(fixture)
  ridge = at(block.left + 130 + look * 7, block.center().y, block.top - 65)
  var parts: List<Html> = [
    solids.eaves_on(Block { ..block, top: ridge.z }, Kind.gutter.top, colors),
    chimney(ridge, colors),
  ]
  bays = 3 + look % 2
  door = look / 2 % bays
  for bay in 0..bays {
    foot = at(block.left + (block.right - block.left) * (2 * bay + 1) / (2 * bays), block.near)
    if bay == door {
      parts.push(wall(foot.plus(-45, 0), foot.plus(45, 0), 205, outlined(colors.roof)))
      parts.push(wall(foot.plus(-26, 0, 115), foot.plus(26, 0, 115), 68, outlined(glass, 1.0)))
    } else {
      pane = if is_home and bay == (door + 1) % bays { lamplight } else { glass }
      parts.push(wall(foot.plus(-62, 0, 95), foot.plus(62, 0, 95), 110, outlined(pane)))
      parts.push(wire([foot.plus(0, 0, 95), foot.plus(0, 0, 205)], pen(ink, 1.0)))
    }
  }

  Html.join(parts)
}

fn chimney(ridge: Point, colors: Colors) -> Html {
  Html.join([
    wall(ridge.plus(0, 50, -40), ridge.plus(60, 50, -40), 105, outlined(colors.front)),
    face(
      [ridge.plus(60, 50, -40), ridge.plus(60, 0), ridge.plus(60, 0, 65), ridge.plus(60, 50, 65)],
      outlined(colors.side),
    ),
    level(Block.around(ridge.plus(30, 25), 60, 50, 0), ridge.z + 65, outlined("#6b747d")),
  ])
}

fn gutter(block: Block) -> Html {
  Block { left, right, near, top, .. } = block
  downpipe = [at(left + 20, near / 2, top - 10), at(left + 20, near / 2, 5)]
  Html.join([
    wire(downpipe, pen(ink, 6.0)),
    wire(downpipe, pen(white, 3.5)),
    wall(at(left, near, top - 18), at(right, near, top - 18), 18, outlined(white)),
    level(block, top, outlined("#8d99a3")),
  ])
}

fn fence(block: Block) -> Html {
  Block { left, right, far, near, top } = block
  middle = block.center()
  faces_us = right - left > near - far
  (from, to) = if faces_us {
    (at(left, middle.y), at(right, middle.y))
  } else {
    (at(middle.x, far), at(middle.x, near))
  }

  Html.join(
    [wall(from, to, top, flat(if faces_us { "#f0dcb9" } else { wood }))]
      + spaced(from, to, 36).map(foot => wire([foot, foot.plus(0, 0, top)], pen("#b99b6f", 1.0)))
      + [wall(from, to, top, pen(ink))]
  )
}

fn hedge(block: Block) -> Html {
  Block { left, right, far, near, top } = block.widened(-hedge_inset)
  (far_left, far_right) = (at(left, far, top), at(right, far, top))
  (near_left, near_right) = (at(left, near, top), at(right, near, top))
  outline =
    leafy_edge([far_left, far_right, at(right, far), at(right, near), at(left, near), near_left])
  Html.join([
    svg.scalloped(outline, flat(dark_privet)),
    svg.scalloped(leafy_edge([far_left, far_right, near_right, near_left]), flat(privet)),
    svg.scalloped(outline, pen(ink)),
  ])
}

fn leafy_edge(corners: [Point]) -> List<Pixel> { space.spaced_around(corners, 45).map(project) }

fn trampoline(block: Block) -> Html {
  (middle, radius) = (block.center(block.top), (block.right - block.left) / 2)
  var parts: List<Html> = [disc(block.center(), radius, flat("#b3d194"))]
  for bearing in [-20, 45, 110] {
    leg = [(middle, 0), (block.center(), 0), (block.center(), 36), (middle, 36)].map(
      ((center, turn)) => solids.on_circle(center, radius - 10, bearing + turn)
    )
    parts += [svg.line(leg, pen(ink, 5.5)), svg.line(leg, pen(stone, 3.0))]
  }

  Html.join(
    parts + [
      drum(middle.plus(0, 0, -12), radius, 12, outlined("#6a96ba")),
      disc(middle, radius, outlined(padding)),
      disc(middle, garden.mat_radius, outlined(mat)),
    ]
  )
}

const shed_colors = [
  Colors { front: "#cfa877", side: "#b18a5c", roof: "#8b949c" },
  Colors { front: "#a9c9c2", side: "#86aba4", roof: "#8b949c" },
  Colors { front: "#d6957f", side: "#b87862", roof: "#8b949c" },
]

pub fn shed_paint(look: Size) -> Colors { shed_colors[look % 3] }

fn shed(block: Block, look: Size) -> Html {
  foot = at(block.left, block.near)
  Html.join([
    solids.eaves_on(block, shed_eaves, shed_paint(look)),
    wall(foot.plus(30, 0), foot.plus(110, 0), 175, outlined(shed_paint(look).side)),
    wire(
      [foot.plus(38, 0, 150), foot.plus(102, 0, 150), foot.plus(38, 0, 25), foot.plus(102, 0, 25)],
      pen(ink, 1.0),
    ),
    wall(foot.plus(145, 0, 95), foot.plus(220, 0, 95), 65, outlined(glass)),
  ])
}

fn greenhouse(block: Block) -> Html {
  (eaves, middle) = (greenhouse_eaves, block.center().x)
  var parts: List<Html> = [
    solids.gable_on(block, eaves, Colors { front: glass, side: "#bcdde0", roof: "#eef8f9" }),
    wall(at(middle - 35, block.near), at(middle + 35, block.near), eaves, pen(ink, 1.0)),
    wire([at(block.left, block.near, eaves), at(block.right, block.near, eaves)], pen(ink, 1.0)),
  ]
  for foot in spaced(at(block.right, block.far), at(block.right, block.near), 65) {
    parts.push(wire([foot, foot.plus(0, 0, eaves), at(middle, foot.y, block.top)], pen(ink, 1.0)))
  }

  Html.join(parts)
}

fn pond(block: Block) -> Html {
  (large, small) = pools(block)
  Html.join([
    disc(large.center, large.radius, outlined(stone, 3.0)),
    disc(small.center, small.radius, outlined(stone, 3.0)),
    disc(large.center, large.radius, flat(stone)),
    disc(small.center, small.radius, flat(stone)),
    disc(large.center, large.radius - 15, flat(water)),
    disc(small.center, small.radius - 15, flat(water)),
    disc(large.center.plus(-40, 25), 20, outlined(leaf, 1.0)),
    disc(small.center.plus(20, 5), 15, outlined(leaf, 1.0)),
  ])
}

fn bed(block: Block, plant: fn(Pixel) -> Html) -> Html {
  var parts: List<Html> = [level(block, 0, outlined("#b99877"))]
  for y in (block.far + 35)..(block.near - 15) by 55 {
    for x in (block.left + 35)..(block.right - 15) by 60 { parts.push(plant(project(at(x, y)))) }
  }

  Html.join(parts)
}

pub fn cabbage(foot: Pixel) -> Html {
  heart = foot.plus(0.0, -6.0)
  Html.join([
    svg.scalloped(svg.ring(heart, 7.5, 6), outlined(leaf, 1.0)),
    svg.circle(heart, 4.0, outlined("#cfe6b0", 0.8)),
  ])
}

pub fn tulip(foot: Pixel) -> Html {
  Html.join([
    svg.path("M{foot}v-11m-4 5l4 6l4-6", pen("#3f7340")),
    svg.path("M{foot}m-4-18l2.5 2l1.5-3l1.5 3l2.5-2v4a4 4 0 0 1-8 0z", outlined("#f7c6cf", 0.9)),
  ])
}

fn birdbath(block: Block) -> Html {
  Html.join([
    disc(block.center(), birdbath_foot_radius, outlined(stone)),
    drum(block.center(), birdbath_stem_radius, block.top, outlined(stone)),
    disc(block.center(block.top - 10), 44, outlined(stone)),
    disc(block.center(block.top), birdbath_bowl_radius, outlined(stone)),
    disc(block.center(block.top), 38, outlined(water, 1.0)),
  ])
}

fn barrel(block: Block) -> Html {
  Html.join([
    drum(block.center(), barrel_radius, block.top, outlined(bark)),
    drum(block.center(28), barrel_radius, 50, pen(ink, 1.0)),
    disc(block.center(block.top), barrel_radius, outlined(water)),
  ])
}

pub const doghouse_colors = Colors { front: "#f0dcb9", side: wood, roof: "#c98b73" }

fn doghouse(block: Block) -> Html {
  foot = at(block.center().x, block.near)
  door = [(-24, 0), (-24, 45), (-14, 62), (0, 67), (14, 62), (24, 45), (24, 0)]
  Html.join([
    solids.gable_on(block, doghouse_eaves, doghouse_colors),
    face(door.map(((x, z)) => foot.plus(x, 0, z)), outlined(mat)),
  ])
}

pub fn tree(grown: Tree) -> Html {
  Html.join([
    drum(grown.block().center(), garden.trunk_radius, grown.crown.z, outlined(bark)),
    foliage(project(grown.crown), F64(grown.radius) * view.scale),
  ])
}

pub fn foliage(center: Pixel, radius: F64) -> Html {
  lit_side = center.plus(-0.1 * radius, -0.1 * radius)
  Html.join([
    svg.scalloped(svg.ring(center, 0.92 * radius, 15), outlined(dark_leaf)),
    svg.scalloped(svg.ring(lit_side, 0.7 * radius, 11), flat(leaf)),
  ])
}
