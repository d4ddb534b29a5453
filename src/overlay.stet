// Draws what the card prints over the gardens: the arcs, and what they lead to.
import markup
import ./pictograms { color_of }
import ./plan { Find, Plan }
import ./sight { Track }
import ./solids
import ./svg { Paint, Pixel, flat, white }

pub fn draw(made: Plan) -> Html {
  var parts = List<Html>()
  for child, hollow in made.hollows {
    paint = Paint { fill: color_of(child), stroke: white, width: 1.5 }
    parts.push(solids.disc(hollow.seat.on(made.garden.mat), 30, paint))
  }

  for find in made.finds {
    track = Track(find.arc, made.garden)
    parts += [dotted(track.dots, color_of(find.loss.child)), lost_thing(find, track.end)]
  }

  stopped = Track(made.over_tree, made.garden)
  color = color_of(made.family.still_missing.child)
  Html.join(parts + [dotted(stopped.dots, color), impact(stopped.end, color)])
}

pub fn dotted(dots: [Pixel], color: Str) -> Html {
  Html.join(dots.map(dot => svg.circle(dot, 4.1, Paint { fill: color, stroke: white, width: 1.4 })))
}

fn lost_thing(find: Find, spot: Pixel) -> Html {
  askew = F64(find.loss.year % 5 - 2) * 9.0
  picture = [pictograms.halo(find.loss.belonging), pictograms.draw(find.loss)]
  svg.titled(find.loss.belonging.label, [svg.placed(spot.plus(0.0, -11.0), picture, 0.88, askew)])
}

pub fn impact(spot: Pixel, color: Str) -> Html {
  star =
    List.filled_by(16, ray => spot.toward(22.5 * F64(ray), if ray % 2 == 0 { 17.0 } else { 8.5 }))
  svg.polygon(star, Paint { fill: color, stroke: white, width: 2.0 })
}
