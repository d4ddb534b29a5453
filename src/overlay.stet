// Draws what the card prints over the gardens: the arcs, what they lead to, and the labels.
import markup
import ./garden { Exit, Tree }
import ./labels { Patch }
import ./pictograms { color_of }
import ./plan { Find, Plan }
import ./scenery { exit_green }
import ./sight
import ./solids
import ./svg { Font, Paint, Pixel, flat, ink, pen, white, xy }
import ./view { project }

pub fn draw(made: Plan) -> Html {
  placed = labels.place(made) else panic("the search only returns a plan that has room for labels")
  var parts: List<Html> = [
    young_tree(made.garden.tree, made.family.still_missing.year, placed.tree),
  ]
  for child, hollow in made.hollows {
    paint = Paint { fill: color_of(child), stroke: white, width: 1.5 }
    parts.push(solids.disc(hollow.seat.on(made.garden.mat), sight.hollow_radius, paint))
  }

  for index, track in sight.tracks(made) {
    find = made.finds.get(index)
    color = color_of((find?.loss else made.family.still_missing).child)
    parts += [
      dotted(track.dots[1..], color),
      if find is some(found) { lost_thing(found, track.end) } else { impact(track.end, color) },
      badge(placed.numbers[index].center, index + 1),
    ]
  }

  for index, exit in made.garden.exits { parts.push(exit_sign(exit, placed.exits[index])) }

  Html.join(parts)
}

pub fn dotted(dots: [Pixel], color: Str) -> Html {
  Html.join(dots.map(dot => svg.circle(dot, 4.1, Paint { fill: color, stroke: white, width: 1.4 })))
}

fn lost_thing(find: Find, spot: Pixel) -> Html {
  askew = F64(find.loss.year % 5 - 2) * 4.0
  picture = [pictograms.halo(find.loss.belonging), pictograms.draw(find.loss)]
  svg.titled(find.loss.belonging.label, [
    svg.placed(labels.resting_on(spot).center, picture, 0.87, askew),
  ])
}

pub fn impact(spot: Pixel, color: Str) -> Html {
  star =
    List.filled_by(16, ray => spot.toward(22.5 * F64(ray), if ray % 2 == 0 { 17.0 } else { 8.5 }))
  svg.polygon(star, Paint { fill: color, stroke: white, width: 2.0 })
}

// The number that ties the end of an arc to its panel.
pub fn badge(center: Pixel, number: Int) -> Html {
  Html.join([
    svg.circle(center, 13.0, Paint { fill: ink, stroke: white, width: 2.0 }),
    svg.text(center.plus(0.0, 5.7), "{number}", Font {
      size: 16,
      color: white,
      is_bold: true,
      anchor: :middle,
    }),
  ])
}

fn exit_sign(exit: Exit, patch: Patch) -> Html {
  runner = "M24 11L20 18L25 21L24 26M20 18L17 23H12M15 14L18 11H24L27 15H31"
  svg.placed(patch.corner(), [
    svg.rect(xy(0.0, 0.0), patch.width, patch.height, flat(exit_green), radius: 5.0),
    svg.rect(xy(2.0, 30.0), patch.width - 4.0, 18.0, flat(white), radius: 3.0),
    svg.path(runner, pen(white, 2.6)),
    svg.circle(xy(26.5, 6.3), 2.7, flat(white)),
    svg.text(xy(40.0, 23.0), "EXIT", Font { size: 22, color: white, is_bold: true }),
    svg.text(xy(52.0, 43.5), "Last used {exit.last_used}", Font { size: 12, anchor: :middle }),
  ])
}

// The tree as it was, as a dashed outline that stands on `foot`.
fn ghost_tree(foot: Pixel, crown: Pixel, radius: F64) -> Html {
  trunk = [foot.plus(0.0, -2.0), crown]
  Html.join([
    svg.line(trunk, pen(white, 5.0)),
    svg.dashed([
      svg.line(trunk, pen(ink)),
      svg.scalloped(svg.ring(crown, radius, 8), svg.outlined("#eef8dd")),
    ]),
  ])
}

fn young_tree(tree: Tree, year: Int, patch: Patch) -> Html {
  young = tree.back_then()
  Html.join([
    ghost_tree(
      project(young.block().center()),
      project(young.crown),
      F64(young.radius) * view.scale - 2.0,
    ),
    svg.rect(patch.corner(), patch.width, patch.height, flat(white), radius: 5.0),
    svg.text(patch.center.plus(0.0, 4.5), "Tree in {year}", Font { size: 13, anchor: :middle }),
  ])
}
