// Traces each bounce on the map, as a track of dots.
import ./family { Loss }
import ./flight { Arc }
import ./garden { Garden }
import ./plan { Plan }
import ./space { Point }
import ./svg { Pixel }
import ./view { project }

const dot_spacing = 12.0

pub const hollow_radius = 30  // cm

// An arc as it's drawn: evenly spaced dots, as far as a stone gets today.
pub data Track { loss: Loss, dots: List<Pixel>, points: List<Point>, end: Pixel, is_stopped: Bool }

spec fn is_on_arc(arc: Arc, point: Point, last_tick: Int) -> Bool {
  any tick in 0..=last_tick { flight.is_at(arc, tick, point) }
}

pub fn Track.new(loss: Loss, arc: Arc, yard: Garden) -> Track {
  spec final_tick = plan.strike(arc, yard.tree) else flight.ticks
  claim result.is_stopped == (plan.strike(arc, yard.tree) is not none)
  claim identical(result.end, project(arc.position(final_tick)))
  claim every point in result.points { is_on_arc(arc, point, final_tick) }
  claim result.points.size == result.dots.size + 1 and result.points[0] == arc.from
  claim every index, dot in result.dots { identical(dot, project(result.points[index])) }

  prove flight.is_at(arc, 0, arc.from)
  stop = plan.strike(arc, yard.tree)
  last_tick = stop else flight.ticks
  var points: List<Point> = [arc.from], dots: List<Pixel> = [project(arc.from)]
  for tick in 0..=last_tick by 8 {
    point = arc.position(tick)
    if project(point).distance(dots[dots.size - 1]) >= dot_spacing {
      points.push(point)
      dots.push(project(point))
    }
  }

  points.push(arc.position(last_tick))
  end = project(arc.position(last_tick))
  Track { loss, dots, points, end, is_stopped: stop is not none }
}

// One for each find, and then the one that the tree stops.
pub fn tracks(made: Plan) -> List<Track> {
  made.bounces().map(bounce => Track(bounce.loss, bounce.arc, made.garden))
}

pub fn Track.comes_within(self, distance: F64, pixel: Pixel) -> Bool {
  @dots.any(dot => dot.distance(pixel) < distance)
}
