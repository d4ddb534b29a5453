// Draws the three gardens, from the sky forward.
import markup
import ./fixtures
import ./garden { Exit, Feature, Garden, yard_depth, yard_width }
import ./plan { Find }
import ./scraps
import ./solids { face, level }
import ./space { Block }
import ./svg { flat, outlined }
import ./view

pub const exit_green = "#0c8a4a"

pub fn draw(yard: Garden, finds: [Find]) -> Html {
  parts = ground() + yard.exits.map(floor_arrow) + scraps.leave_out(yard, finds).map(draw_feature)
  svg.window(view.corner, view.width, view.height, parts)
}

fn draw_feature(feature: Feature) -> Html {
  match feature {
    :fixture(fixture) => fixtures.draw(fixture)
    :tree(tree) => fixtures.tree(tree)
  }
}

fn ground() -> List<Html> {
  lawns = Block {
    left: -3 * yard_width,
    right: 4 * yard_width,
    far: -480,
    near: yard_depth,
    top: 0,
  }

  [
    svg.rect(view.corner, view.width, view.height, flat("#b4c5d3")),
    level(lawns, 0, flat("#e0ebcf")),
    level(Block { ..lawns, left: 0, right: yard_width }, 0, flat("#c8e0a8")),
    level(Block { ..lawns, far: yard_depth, near: 3 * yard_depth }, 0, flat("#e6e4de")),
    level(Block { ..lawns, near: 110 }, 0, flat("#e6e4de")),
  ]
}

fn floor_arrow(exit: Exit) -> Html { face(exit.arrow(inside: 150), flat(exit_green)) }
