// Draws what the card prints over the gardens: the arcs, what they lead to, and the labels.
import markup
import ./family { Loss }
import ./fixtures
import ./garden { Exit, Tree }
import ./labels { Labels, Line, Patch }
import ./pictograms { color_of }
import ./plan { Plan }
import ./scenery { exit_green }
import ./solids
import ./svg { Font, Paint, Pixel, flat, ink, outlined, pen, white, xy }
import ./tracing
import ./view { project }

// The sky of any picture that shows the past.
pub const long_ago = "#fdf3cf"

pub fn draw(made: Plan) -> Html {
  placed = labels.place(made) else panic("the search only returns a plan that has room for labels")
  var parts: List<Html> = [young_tree(made.garden.tree, made.family.still_missing.year, placed)]
  for child, hollow in made.hollows {
    paint = Paint { fill: color_of(child), stroke: white, width: 1.5 }
    parts.push(solids.disc(hollow.seat.on(made.garden.mat), tracing.hollow_radius, paint))
  }

  for index, track in tracing.tracks(made) {
    (color, is_missing) = (color_of(track.loss.child), track.loss == made.family.still_missing)
    parts += [
      dotted(track.dots[1..], color),
      if is_missing { impact(track.end, color) } else { lost_thing(track.loss, track.end) },
      badge(placed.numbers[index].center, index + 1),
    ]
  }

  for index, exit in made.garden.exits { parts.push(exit_sign(exit, placed.exits[index])) }

  Html.join(parts)
}

pub fn dotted(dots: [Pixel], color: Str) -> Html {
  Html.join(dots.map(dot => svg.circle(dot, 4.1, Paint { fill: color, stroke: white, width: 1.4 })))
}

fn lost_thing(loss: Loss, spot: Pixel) -> Html {
  askew = F64(loss.year % 5 - 2) * 4.0
  picture = [pictograms.halo(loss.belonging), pictograms.draw(loss)]
  svg.titled(loss.belonging.label, [
    svg.placed(labels.resting_on(spot).center, picture, 0.87, askew),
  ])
}

pub fn impact(spot: Pixel, color: Str) -> Html {
  star =
    List.filled_by(16, ray => spot.toward(22.5 * F64(ray), if ray % 2 == 0 { 17.0 } else { 8.5 }))
  svg.polygon(star, Paint { fill: color, stroke: white, width: 2.0 })
}

// The number that ties the end of an arc to its panel.
pub fn badge(center: Pixel, number: Int) -> Html {
  Html.join([
    svg.circle(center, 13.0, Paint { fill: ink, stroke: white, width: 2.0 }),
    svg.text(center.plus(0.0, 5.7), "{number}", Font {
      size: 16,
      color: white,
      is_bold: true,
      anchor: :middle,
    }),
  ])
}

fn exit_sign(exit: Exit, patch: Patch) -> Html {
  runner = "M24 11L20 18L25 21L24 26M20 18L17 23H12M15 14L18 11H24L27 15H31"
  svg.placed(patch.corner(), [
    svg.rect(xy(0.0, 0.0), patch.width, patch.height, flat(exit_green), radius: 5.0),
    svg.rect(xy(2.0, 30.0), patch.width - 4.0, 18.0, flat(white), radius: 3.0),
    svg.path(runner, pen(white, 2.6)),
    svg.circle(xy(26.5, 6.3), 2.7, flat(white)),
    svg.text(xy(40.0, 23.0), "EXIT", Font { size: 22, color: white, is_bold: true }),
    svg.text(xy(52.0, 43.5), "Last used {exit.last_used}", Font { size: 12, anchor: :middle }),
  ])
}

// An inset that points at today's tree, and shows it as it was, at the map's scale.
fn young_tree(tree: Tree, year: Int, placed: Labels) -> Html {
  (young, patch) = (tree.back_then(), placed.tree)
  foot = patch.corner().plus(patch.width / 2.0, 78.5)
  crown = foot.plus(0.0, project(young.crown).y - project(young.block().center()).y)
  svg.titled("The same tree in {year}", [
    placed.leader.map(pointer) else Html.join([]),
    svg.rect(patch.corner(), patch.width, patch.height, outlined(long_ago), radius: 7.0),
    svg.path("M{foot}m-27 0a27 5 0 0 1 54 0a27 5 0 0 1-54 0z", flat("#c8e0a8")),
    svg.rect(crown.plus(-2.8, 0.0), 5.6, foot.y - crown.y, outlined(fixtures.bark)),
    fixtures.foliage(crown, F64(young.radius) * view.scale),
    svg.text(foot.plus(0.0, 17.5), "Tree in {year}", Font { size: 12, anchor: :middle }),
  ])
}

fn pointer(line: Line) -> Html {
  Html.join([
    svg.line([line.from, line.to], pen(white, 4.5)),
    svg.line([line.from, line.to], pen(ink, 1.8)),
    svg.circle(line.to, 2.6, flat(ink)),
  ])
}
