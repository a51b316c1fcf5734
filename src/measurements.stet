// Measures the gaps that the head leaps on the stage, from shaft to shaft.
import ./canvas { Box, Canvas, Pen, pencil, point }
import ./flights { Camera, Flight }
import ./floor { Spot }
import ./pencilwork { draw_measurement, number_box }
import ./score { gap_between }

// How far below the plates a measurement may go, in metres. The one nearest the floor is best.
const drops = [1.6, 1.25, 0.9]

// A number stays this many pixels from other writing.
const breathing_room = 12.0

// Each gap is measured once. A number that would crowd another or any of `writing`, or be under
// `paint`, moves up the poles or else is left out, as is one whose gap is too small.
pub fn measure_gaps(
  edit canvas: Canvas,
  camera: Camera,
  flights: [Flight],
  take writing: List<Box>,
  paint: [Box],
) {
  var gaps = Set<(Spot, Spot)>()
  for flight in flights {
    gap = gap_between(flight.from, flight.to)
    if flight.role != :head or not flight.is_leap() or gaps.has(gap) { continue }
    gaps.add(gap)

    for metres_down in drops {
      drop = point(0, metres_down * camera.scale)
      from = camera.top_of(flight.from) + drop
      to = camera.top_of(flight.to) + drop
      number = number_box(from, to, flight.metres())
      room = number.grown(breathing_room)
      if (to - from).length() < room.width() / 2 { break }
      if room.overlaps_any(writing) or number.overlaps_any(paint) { continue }
      writing.push(room)
      draw_measurement(edit canvas, from, to, flight.metres(), Pen { ..pencil, width: 1 })
      break
    }
  }
}
