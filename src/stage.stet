// The main study: every pole and every flight of the dance, in one view.
import ./canvas { Box, Canvas, Pen, Point, pencil, point }
import ./flights { Camera, Flight, distinct_flights }
import ./floor { Spot }
import ./lettering { text_box, text_width, write_centered }
import ./lion { Figure, draw_lion }
import ./moments { Instant, boldest_apart, distinct_instants }
import ./pencilwork { draw_arc, draw_measurement, draw_patch, draw_pole, label_box }
import ./performance { Performance }
import ./refused { cross_box, draw_refused, refused_bounds, refused_flight }
import ./score { gap_between }

const pole_metres = 1.9
const max_pixels_per_metre = 150.0
const beat_size = 13.0

// What's to be shown of a dance. `bounds` is the space that it takes in `view`, in metres.
pub data Staging {
  poles: List<Spot>,
  flights: List<Flight>,
  inked: List<Instant>,
  refused: Flight?,
  view: Camera,
  bounds: Box,
}

pub fn stage_whole(performance: Performance) -> Staging {
  dance = performance.dance
  instants = distinct_instants(dance)
  var staging = stage(dance.poles.keys(), distinct_flights(dance), instants, best_view(instants))
  if performance.mishap is some(mishap) {
    flight = refused_flight(dance, mishap)
    staging.refused = flight
    staging.bounds = staging.bounds.joined(refused_bounds(staging.view, flight))
  }

  staging
}

// Inks the boldest of the instants.
pub fn stage(poles: [Spot], flights: [Flight], instants: [Instant], view: Camera) -> Staging {
  forest = forest_bounds(poles, view)
  inked = boldest_apart(instants, view, forest.width() / 10 - 1)
  var bounds = forest
  for instant in inked { bounds = bounds.joined(instant.figure(view).rough_bounds()) }
  Staging { poles, flights, inked, refused: none, view, bounds }
}

pub fn Staging.camera_in(self, frame: Box) -> Camera {
  @view.fitted(@bounds, frame, max_pixels_per_metre)
}

// The parts of the page that the poles, the flights and the lions cover, and the lions' labels.
pub fn Staging.spaces_taken(self, frame: Box) -> List<Box> {
  camera = @camera_in(frame)
  lions = @lions_in(frame)
  var spaces = @poles.map(spot => forest_bounds([spot], camera))
    + @flights.map(flight => forest_bounds([flight.from, flight.to], camera))
    + lions.map(lion => lion.instant.figure(camera).rough_bounds().joined(lion.label))
  if @refused is some(flight) { spaces.push(refused_bounds(camera, flight)) }
  spaces
}

pub fn draw_stage(edit canvas: Canvas, staging: Staging, frame: Box) {
  camera = staging.camera_in(frame)

  // What's far goes first, so that what's near covers it.
  for spot in camera.visible_spots(staging.poles).sorted_by(spot => -spot.y) {
    draw_pole(edit canvas, camera.top_of(spot), pole_metres, camera.scale)
  }

  flights = camera.visible_flights(staging.flights)
  lions = staging.lions_in(frame)
  for flight in flights { draw_arc(edit canvas, camera, flight) }

  // The writing's patches go over the pencil. What's painted after them, the writing keeps out of.
  painted = lions.flat_map(lion => lion.body) + staging.crosses(camera)
  measure_gaps(edit canvas, camera, flights, lions.map(lion => lion.label), painted)
  for lion in lions {
    canvas.group("patch", (edit inner) => draw_patch(edit inner, lion.label))
  }

  for lion in lions.sorted_by(lion => -lion.instant.head.to.y) {
    draw_lion(edit canvas, lion.instant.figure(camera))
    write_centered(edit canvas, lion.text, lion.label.center(), beat_size, pencil)
  }

  if staging.refused is some(flight) { draw_refused(edit canvas, camera, flight) }
}

// `label` is the space that `text` takes, and `body` is the spaces that the lion does.
data Lion { instant: Instant, text: Text, label: Box, body: List<Box> }

// Writing stays this many pixels from a lion or a cross.
const clearance = 2.0

// The space of the refused move's cross, if there is one.
fn Staging.crosses(self, camera: Camera) -> List<Box> {
  flight = @refused else return []
  [cross_box(camera, flight).grown(clearance)]
}

// Labels don't shrink with their lions. So a lion is left out if there's no room for it and its
// label, beside the earlier ones and theirs. The first always has room.
fn Staging.lions_in(self, frame: Box) -> List<Lion> {
  camera = @camera_in(frame)
  var lions = List<Lion>()
  for instant in @inked {
    instants = lions.map(lion => lion.instant) + [instant]
    if label_lions(instants, camera, @crosses(camera), frame) is some(labelled) { lions = labelled }
  }

  lions
}

// Returns none if any label has no clear place, or would crowd another.
fn label_lions(instants: [Instant], camera: Camera, crosses: [Box], frame: Box) -> List<Lion>? {
  bodies =
    instants.map(instant => instant.figure(camera).paint_boxes().map(box => box.grown(clearance)))
  var lions = List<Lion>()
  for at, instant in instants {
    text = "beat {instant.beat}"
    below = bodies[at] + crosses
    places = label_places(instant.figure(camera), text, frame).map(place => raised(place, below))
    label = try places.first_where(place => not bodies.any(body => is_in_the_way(body, place)))
    if lions.any(other => other.label.overlaps(label.grown(4))) { return none }
    lions.push(Lion { instant, text, label, body: bodies[at] })
  }

  lions
}

// Above the horn, or else a little to either side. One at the edge slides into the frame.
fn label_places(figure: Figure, text: Str, frame: Box) -> List<Box> {
  half = text_width(text, beat_size) / 2
  [0.0, 24.0, -24.0, 48.0, 72.0].map(ahead => {
    above = figure.above_horn(ahead)
    x = min(max(above.x, frame.left + half), frame.right - half)
    text_box(text, point(x, above.y), beat_size)
  })
}

// Moves up only as far as it must to clear all of `spaces`.
fn raised(place: Box, spaces: [Box]) -> Box {
  var label = place
  for space in spaces.sorted_by(space => -space.top) {
    if space.overlaps(label) {
      label = Box { ..label, top: space.top - place.height(), bottom: space.top }
    }
  }

  label
}

fn is_in_the_way(spaces: [Box], writing: Box) -> Bool {
  spaces.any(space => space.overlaps(writing))
}

// Stands on whichever side shows the boldest lion better.
fn best_view(instants: [Instant]) -> Camera {
  right = Camera.oblique(:right)
  left = Camera.oblique(:left)
  if highest_priority(instants, left) > highest_priority(instants, right) { left } else { right }
}

fn highest_priority(instants: [Instant], view: Camera) -> (Int, F64, F64) {
  instants.map(instant => instant.priority(view)).max() else panic("a dance has an instant")
}

// The poles and the arcs above them.
pub fn forest_bounds(poles: [Spot], camera: Camera) -> Box {
  var corners = List<Point>()
  for spot in poles {
    top = camera.top_of(spot)
    corners.extend([
      top + point(-0.3, -0.8) * camera.scale,
      top + point(0.3, pole_metres + 0.15) * camera.scale,
    ])
  }

  Box.around(corners)
}

// Measures the head's leaps from shaft to shaft, near the floor. A figure that would crowd another
// or one of `labels`, or be under what's `painted`, moves up the poles or else is left out, as is
// one whose gap is too small.
fn measure_gaps(
  edit canvas: Canvas,
  camera: Camera,
  flights: [Flight],
  take labels: List<Box>,
  painted: [Box],
) {
  var gaps = Set<(Spot, Spot)>()
  for flight in flights {
    gap = gap_between(flight.from, flight.to)
    if flight.role != :head or not flight.is_leap() or gaps.has(gap) { continue }
    gaps.add(gap)

    for metres_down in [1.6, 1.25, 0.9] {
      drop = point(0, metres_down * camera.scale)
      from = camera.top_of(flight.from) + drop
      to = camera.top_of(flight.to) + drop
      figure = label_box(from, to, flight.metres())
      label = figure.grown(12)
      if (to - from).length() < label.width() / 2 { break }
      if is_in_the_way(labels, label) or is_in_the_way(painted, figure) { continue }
      labels.push(label)
      draw_measurement(edit canvas, from, to, flight.metres(), Pen { ..pencil, width: 1 })
      break
    }
  }
}
