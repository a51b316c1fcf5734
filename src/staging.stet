// Lays out what the stage shows, of a whole dance or of a stretch of it.
import ./canvas { Box, Point, point }
import ./flights { Camera, Flight, distinct_flights }
import ./floor { Spot }
import ./highlights { pick_for_stage }
import ./instants { Instant, distinct_instants }
import ./labels { InkedInstant, clearance, ink_those_with_room }
import ./performance { Performance }
import ./refused { cross_box, refused_bounds, refused_flight }
import ./views { stage_view }

pub const pole_metres = 1.9
const max_pixels_per_metre = 150.0

// `bounds` is the space that it all takes in `view`, in metres. Which of the candidates are inked
// depends on the frame, so `inked_in` decides that.
pub data Staging {
  poles: List<Spot>,
  flights: List<Flight>,
  candidates: List<Instant>,
  refused: Flight?,
  view: Camera,
  bounds: Box,
}

pub fn stage_whole(performance: Performance) -> Staging {
  dance = performance.dance
  instants = distinct_instants(dance)
  var staging = lay_out(dance.poles.keys(), distinct_flights(dance), instants, stage_view(instants))
  if performance.mishap is some(mishap) {
    flight = refused_flight(dance, mishap)
    staging.refused = flight
    staging.bounds = staging.bounds.joined(refused_bounds(staging.view, flight))
  }

  staging
}

// Just the poles and the flights of these beats.
pub fn stage_stretch(instants: [Instant], view: Camera) -> Staging {
  flights = Set.of(instants.flat_map(instant => [instant.head, instant.tail])).keys()
  poles = Set.of(flights.flat_map(flight => [flight.from, flight.to])).keys()
  lay_out(poles, flights.filter(flight => flight.from != flight.to), instants, view)
}

fn lay_out(poles: [Spot], flights: [Flight], instants: [Instant], view: Camera) -> Staging {
  forest = forest_bounds(poles, view)
  candidates = pick_for_stage(instants, view, lion_spacing(forest))
  var bounds = forest
  for instant in candidates { bounds = bounds.joined(instant.figure(view).rough_bounds()) }
  Staging { poles, flights, candidates, refused: none, view, bounds }
}

// The least gap between two lions' rough bounds, in metres. It grows with the forest, so that a
// long dance's lions are spread along it and don't bunch. It's a metre less than a tenth, because
// those bounds have bare paper in their corners, and a small dance only has room if they may
// overlap.
fn lion_spacing(forest: Box) -> F64 { forest.width() / 10 - 1 }

// The poles and the arcs above them.
pub fn forest_bounds(poles: [Spot], camera: Camera) -> Box {
  var corners = List<Point>()
  for spot in poles {
    top = camera.top_of(spot)
    corners.extend([
      top + point(-0.3, -0.8) * camera.scale,
      top + point(0.3, pole_metres + 0.15) * camera.scale,
    ])
  }

  Box.around(corners)
}

pub fn Staging.camera_in(self, frame: Box) -> Camera {
  @view.fitted(@bounds, frame, max_pixels_per_metre)
}

// The space of the refused move's cross, if there is one.
pub fn Staging.crosses(self, camera: Camera) -> List<Box> {
  flight = @refused else return []
  [cross_box(camera, flight).grown(clearance)]
}

pub fn Staging.inked_in(self, frame: Box) -> List<InkedInstant> {
  camera = @camera_in(frame)
  ink_those_with_room(@candidates, camera, @crosses(camera), frame)
}

// The parts of the page that the poles, the flights and the lions cover, and the lions' labels.
pub fn Staging.spaces_taken(self, frame: Box) -> List<Box> {
  camera = @camera_in(frame)
  var spaces = @poles.map(spot => forest_bounds([spot], camera))
    + @flights.map(flight => forest_bounds([flight.from, flight.to], camera))
    + @inked_in(frame).map(inked => inked.instant.figure(camera).rough_bounds().joined(inked.label))
  if @refused is some(flight) { spaces.push(refused_bounds(camera, flight)) }
  spaces
}
