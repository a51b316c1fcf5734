// The main study: every pole and every flight of the dance, in one view.
import ./canvas { Box, Canvas, Point, point }
import ./flights { Camera, Flight, distinct_flights }
import ./floor { Spot }
import ./labels { InkedInstant, clearance, ink_those_with_room, write_label }
import ./lion { draw_lion }
import ./measurements { measure_gaps }
import ./moments { Instant, boldest_apart, distinct_instants }
import ./pencilwork { draw_arc, draw_patch, draw_pole }
import ./performance { Performance }
import ./refused { cross_box, draw_refused, refused_bounds, refused_flight }

const pole_metres = 1.9
const max_pixels_per_metre = 150.0

// What's to be shown of a dance. `bounds` is the space that it takes in `view`, in metres.
pub data Staging {
  poles: List<Spot>,
  flights: List<Flight>,
  candidates: List<Instant>,  // to be inked, if their labels have room once the frame is known
  refused: Flight?,
  view: Camera,
  bounds: Box,
}

pub fn stage_whole(performance: Performance) -> Staging {
  dance = performance.dance
  instants = distinct_instants(dance)
  var staging = stage(dance.poles.keys(), distinct_flights(dance), instants, best_view(instants))
  if performance.mishap is some(mishap) {
    flight = refused_flight(dance, mishap)
    staging.refused = flight
    staging.bounds = staging.bounds.joined(refused_bounds(staging.view, flight))
  }

  staging
}

pub fn stage(poles: [Spot], flights: [Flight], instants: [Instant], view: Camera) -> Staging {
  forest = forest_bounds(poles, view)
  candidates = boldest_apart(instants, view, forest.width() / 10 - 1)
  var bounds = forest
  for instant in candidates { bounds = bounds.joined(instant.figure(view).rough_bounds()) }
  Staging { poles, flights, candidates, refused: none, view, bounds }
}

pub fn Staging.camera_in(self, frame: Box) -> Camera {
  @view.fitted(@bounds, frame, max_pixels_per_metre)
}

// The parts of the page that the poles, the flights and the lions cover, and the lions' labels.
pub fn Staging.spaces_taken(self, frame: Box) -> List<Box> {
  camera = @camera_in(frame)
  var spaces = @poles.map(spot => forest_bounds([spot], camera))
    + @flights.map(flight => forest_bounds([flight.from, flight.to], camera))
    + @inked_in(frame).map(inked => inked.instant.figure(camera).rough_bounds().joined(inked.label))
  if @refused is some(flight) { spaces.push(refused_bounds(camera, flight)) }
  spaces
}

pub fn draw_stage(edit canvas: Canvas, staging: Staging, frame: Box) {
  camera = staging.camera_in(frame)

  // What's far goes first, so that what's near covers it.
  for spot in camera.visible_spots(staging.poles).sorted_by(spot => -spot.y) {
    draw_pole(edit canvas, camera.top_of(spot), pole_metres, camera.scale)
  }

  flights = camera.visible_flights(staging.flights)
  for flight in flights { draw_arc(edit canvas, camera, flight) }

  // The writing's patches go over the pencil. What's painted after them, the writing keeps out of.
  all_inked = staging.inked_in(frame)
  labels = all_inked.map(inked => inked.label)
  paint = all_inked.flat_map(inked => inked.paint) + staging.crosses(camera)
  measure_gaps(edit canvas, camera, flights, labels, paint)
  for label in labels {
    canvas.group("patch", (edit inner) => draw_patch(edit inner, label))
  }

  for inked in all_inked.sorted_by(inked => -inked.instant.head.to.y) {
    draw_lion(edit canvas, inked.instant.figure(camera))
    write_label(edit canvas, inked)
  }

  if staging.refused is some(flight) { draw_refused(edit canvas, camera, flight) }
}

// The space of the refused move's cross, if there is one.
fn Staging.crosses(self, camera: Camera) -> List<Box> {
  flight = @refused else return []
  [cross_box(camera, flight).grown(clearance)]
}

fn Staging.inked_in(self, frame: Box) -> List<InkedInstant> {
  camera = @camera_in(frame)
  ink_those_with_room(@candidates, camera, @crosses(camera), frame)
}

// Stands on whichever side shows the boldest lion better.
fn best_view(instants: [Instant]) -> Camera {
  right = Camera.oblique(:right)
  left = Camera.oblique(:left)
  if highest_priority(instants, left) > highest_priority(instants, right) { left } else { right }
}

fn highest_priority(instants: [Instant], view: Camera) -> (Int, F64, F64) {
  instants.map(instant => instant.priority(view)).max() else panic("a dance has an instant")
}

// The poles and the arcs above them.
pub fn forest_bounds(poles: [Spot], camera: Camera) -> Box {
  var corners = List<Point>()
  for spot in poles {
    top = camera.top_of(spot)
    corners.extend([
      top + point(-0.3, -0.8) * camera.scale,
      top + point(0.3, pole_metres + 0.15) * camera.scale,
    ])
  }

  Box.around(corners)
}
