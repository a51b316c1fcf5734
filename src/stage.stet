// Draws the main picture: every pole and every flight of the dance, with a few lions.
import ./canvas { Box, Canvas }
import ./labels { write_label }
import ./lion { draw_lion }
import ./measurements { measure_gaps }
import ./pencilwork { draw_arc, draw_patch, draw_pole }
import ./refused { draw_refused }
import ./staging { Staging, pole_metres }

pub fn draw_stage(edit canvas: Canvas, staging: Staging, frame: Box) {
  camera = staging.camera_in(frame)

  // What's far goes first, so that what's near covers it.
  for spot in camera.visible_spots(staging.poles).sorted_by(spot => -spot.y) {
    draw_pole(edit canvas, camera.top_of(spot), pole_metres, camera.scale)
  }

  flights = camera.visible_flights(staging.flights)
  for flight in flights { draw_arc(edit canvas, camera, flight) }

  // The writing's patches go over the pencil. What's painted after them, the writing keeps out of.
  all_inked = staging.inked_in(frame)
  labels = all_inked.map(inked => inked.label)
  paint = all_inked.flat_map(inked => inked.paint) + staging.crosses(camera)
  measure_gaps(edit canvas, camera, flights, labels, paint)
  for label in labels {
    canvas.group("patch", (edit inner) => draw_patch(edit inner, label))
  }

  for inked in all_inked.sorted_by(inked => -inked.instant.head.to.y) {
    draw_lion(edit canvas, inked.instant.figure(camera))
    write_label(edit canvas, inked)
  }

  if staging.refused is some(flight) { draw_refused(edit canvas, camera, flight) }
}
