// The main study: every pole and every flight of the dance, in one view.
import ./canvas { Box, Canvas, Pen, Point, pencil, point }
import ./dance { Dance }
import ./flights { Camera, Flight, distinct_flights }
import ./floor { Spot }
import ./pencilwork { draw_arc, draw_measurement, draw_pole, label_box }
import ./performance { Performance }
import ./score { gap_between }

const pole_metres = 1.9
const max_pixels_per_metre = 150.0

pub fn draw_stage(edit canvas: Canvas, performance: Performance, frame: Box) {
  dance = performance.dance
  camera = Camera.oblique().fitted(scene_of(dance), frame, max_pixels_per_metre)
  flights = distinct_flights(dance)

  // The far poles go first, so that the near ones cover them.
  for spot in dance.poles.keys().sorted_by(spot => -spot.y) {
    draw_pole(edit canvas, camera.top_of(spot), pole_metres, camera.scale)
  }

  measure_gaps(edit canvas, camera, flights)
  for flight in flights { draw_arc(edit canvas, camera, flight) }
}

// All that the oblique camera has to show, in metres.
fn scene_of(dance: Dance) -> Box {
  var corners = List<Point>()
  for spot, _ in dance.poles {
    top = Camera.oblique().top_of(spot)
    corners.extend([top + point(-0.3, -0.8), top + point(0.3, pole_metres + 0.15)])
  }

  Box.around(corners)
}

// Measures the head's leaps from shaft to shaft, near the floor. A figure that would crowd another
// moves up the poles, or else is left out.
fn measure_gaps(edit canvas: Canvas, camera: Camera, flights: [Flight]) {
  var labels = List<Box>(), gaps = Set<(Spot, Spot)>()
  for flight in flights {
    gap = gap_between(flight.from, flight.to)
    if flight.role != :head or not flight.is_leap() or gaps.has(gap) { continue }
    gaps.add(gap)

    for metres_down in [1.6, 1.25, 0.9] {
      drop = point(0, metres_down * camera.scale)
      from = camera.top_of(flight.from) + drop
      to = camera.top_of(flight.to) + drop
      label = label_box(from, to, flight.metres()).grown(12)
      if labels.any(other => other.overlaps(label)) { continue }

      labels.push(label)
      draw_measurement(edit canvas, from, to, flight.metres(), Pen { ..pencil, width: 1 })
      break
    }
  }
}
