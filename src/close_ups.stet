// Close-ups of single beats along the foot of the page, each seen from the side. In the SVG, a
// close-up's class is `study`, and theirs together is `studies`.
import ./canvas { Box, Canvas, Pen, Point, pencil, point, red_pen }
import ./dance { Dance }
import ./flights { Camera, Flight }
import ./floor { Spot }
import ./highlights { pick_for_close_ups }
import ./instants { Instant, distinct_instants, holding_still }
import ./lion { draw_lion }
import ./pencilwork {
  caption_height, draw_arc, draw_caption, draw_measurement, draw_pole_top, pen_for,
}
import ./performance { Mishap, Performance }
import ./refused { draw_refused, refused_bounds, refused_flight }
import ./views { beat_view, stop_view }

const most_close_ups = 3
const stub_metres = 0.75
const max_pixels_per_metre = 80.0

// After an impossible move, the last close-up shows why the dance stopped.
pub fn draw_close_ups(edit canvas: Canvas, performance: Performance, frame: Box) {
  dance = performance.dance
  stops = if performance.mishap is none { 0 } else { 1 }
  chosen = pick_for_close_ups(distinct_instants(dance), most_close_ups - stops)
  for n, instant in chosen {
    panel = panel_in(frame, n, chosen.size + stops)
    canvas.group("study", (edit inner) => draw_beat(edit inner, dance, instant, panel))
  }

  if performance.mishap is some(mishap) {
    panel = panel_in(frame, chosen.size, chosen.size + stops)
    canvas.group("study", (edit inner) => draw_stop(edit inner, dance, mishap, panel))
  }
}

fn panel_in(frame: Box, position: Int, count: Int) -> Box {
  width = frame.width() / F64(count)
  left = frame.left + F64(position) * width
  Box { ..frame, left: left + 8, right: left + width - 8 }
}

// Draws the poles that the dancers use in this instant, and returns a camera that fits them, the
// lion and `also` into the panel.
fn set_scene(
  edit canvas: Canvas,
  instant: Instant,
  view: Camera,
  also: Box?,
  panel: Box,
) -> Camera {
  spots = Set.of([instant.head.from, instant.head.to, instant.tail.from, instant.tail.to]).keys()
  var scene = instant.figure(view).rough_bounds()
  if also is some(extra) { scene = scene.joined(extra) }
  for spot in spots {
    top = view.top_of(spot)
    scene = scene.joined(Box.around([top - point(0.2, 0), top + point(0.2, stub_metres)]))
  }

  picture = Box { ..panel, bottom: panel.bottom - caption_height }
  camera = view.fitted(scene, picture, max_pixels_per_metre)
  for top in spots.map(spot => camera.top_of(spot)).sorted_by(top => top.y) {
    draw_pole_top(edit canvas, top, stub_metres, camera.scale)
  }

  camera
}

fn draw_beat(edit canvas: Canvas, dance: Dance, instant: Instant, panel: Box) {
  camera = set_scene(edit canvas, instant, beat_view(dance, instant), none, panel)
  for flight in [instant.tail, instant.head] {
    if flight.from != flight.to { draw_arc(edit canvas, camera, flight) }
  }

  if instant.head.is_leap() {
    from = below(camera, instant.head.from)
    to = below(camera, instant.head.to)
    draw_measurement(edit canvas, from, to, instant.head.metres(), Pen { ..pencil, width: 1 })
  }

  draw_lion(edit canvas, instant.figure(camera))
  head_caption = "beat {instant.beat}, head: {words_for(instant.head)}"
  draw_caption(edit canvas, panel, 0, head_caption, pen_for(:head))
  draw_caption(edit canvas, panel, 1, "tail: {words_for(instant.tail)}", pen_for(:tail))
}

// The dancers know better than to try the move, so they're shown holding their poles.
fn draw_stop(edit canvas: Canvas, dance: Dance, mishap: Mishap, panel: Box) {
  instant = holding_still(dance, mishap.beat)
  flight = refused_flight(dance, mishap)
  view = stop_view(dance, mishap)
  camera = set_scene(edit canvas, instant, view, refused_bounds(view, flight), panel)
  draw_lion(edit canvas, instant.figure(camera))
  draw_refused(edit canvas, camera, flight)
  if mishap.refusal.fault is :overstretched {
    metres = instant.tail.to.metres_to(mishap.refusal.landing)
    from = below(camera, instant.tail.to)
    to = below(camera, flight.to)
    draw_measurement(edit canvas, from, to, metres, Pen { ..red_pen, width: 1.2 })
  }

  pen = Pen { ..red_pen, width: 1.6 }
  draw_caption(edit canvas, panel, 0, "beat {mishap.beat}: no {mishap.move.words()}", pen)
  draw_caption(edit canvas, panel, 1, "both dancers hold their poles", pen)
}

// Where a measurement meets a pole's shaft.
fn below(camera: Camera, spot: Spot) -> Point {
  camera.top_of(spot) + point(0, 0.45 * camera.scale)
}

fn words_for(flight: Flight) -> Text { flight.move?.words() else "holds still" }
