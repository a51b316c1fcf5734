// Close-ups of single beats along the foot of the page, each seen from the side. In the SVG, a
// close-up's class is `study`, and theirs together is `studies`.
import ./athlete { Stance }
import ./canvas { Box, Canvas, Pen, Point, pencil, point, red_pen }
import ./dance { Beat, Dance }
import ./flights { Camera, Flight }
import ./floor { Heading, Side, Spot, turned }
import ./highlights { pick_for_close_ups }
import ./lion { draw_lion }
import ./instants as moments { Instant, distinct_instants }
import ./moves { Dancer }
import ./pencilwork {
  caption_height, draw_arc, draw_caption, draw_measurement, draw_pole_top, pen_for,
}
import ./performance { Mishap, Performance }
import ./refused { draw_refused, refused_bounds, refused_flight }

const most_close_ups = 3
const stub_metres = 0.75
const max_pixels_per_metre = 80.0

// After an impossible move, the last close-up shows why the dance stopped.
pub fn draw_close_ups(edit canvas: Canvas, performance: Performance, frame: Box) {
  dance = performance.dance
  stops = if performance.mishap is none { 0 } else { 1 }
  chosen = pick_for_close_ups(distinct_instants(dance), most_close_ups - stops)
  for n, instant in chosen {
    panel = panel_in(frame, n, chosen.size + stops)
    canvas.group("study", (edit inner) => draw_beat(edit inner, dance, instant, panel))
  }

  if performance.mishap is some(mishap) {
    panel = panel_in(frame, chosen.size, chosen.size + stops)
    canvas.group("study", (edit inner) => draw_stop(edit inner, dance, mishap, panel))
  }
}

fn panel_in(frame: Box, position: Int, count: Int) -> Box {
  width = frame.width() / F64(count)
  left = frame.left + F64(position) * width
  Box { ..frame, left: left + 8, right: left + width - 8 }
}

// Sees `across` go from left to right, with the floor's far side leaning toward `lean`.
fn side_view(across: Heading, lean: Side) -> Camera {
  away = turned(across, :left)
  depth = point(if lean is :right { 0.58 } else { -0.58 }, -0.24)
  Camera {
    origin: point(0, 0),
    east: point(F64(across.dx), 0) + depth * F64(away.dx),
    north: point(F64(across.dy), 0) + depth * F64(away.dy),
    scale: 1,
  }
}

// How far apart the dancers have to be across the page, in metres, for the tail's face to be seen.
table least_lead(head: Stance, tail: Stance) -> F64 {
  :flying | _       => 1.5  // the head's leg trails behind him
  :poised | :poised => 0.7
  else              => 0.95
}

// Sees `across` go from left to right, unless that puts one dancer behind the other. If they'd
// still be in a heap, as they are halfway round a wheel, the floor is spread out beneath them.
pub fn clear_view(instant: Instant, across: Heading) -> Camera {
  usual = widest_view(instant, [across])
  view = if lead_in(usual, instant) > 0.25 { usual } else { widest_view(instant, Heading.all) }
  figure = instant.figure(view)
  view.spread(max(least_lead(figure.head_stance, figure.tail_stance) / lead_in(view, instant), 1))
}

// The side view that puts the head farthest to the right of the tail.
fn widest_view(instant: Instant, headings: [Heading]) -> Camera {
  views = headings.flat_map(across => [side_view(across, :right), side_view(across, :left)])
  views.max_by(view => lead_in(view, instant)) else panic("there's a heading")
}

fn lead_in(view: Camera, instant: Instant) -> F64 {
  figure = instant.figure(view)
  figure.head.x - figure.tail.x
}

// Draws the poles that the dancers use in this instant, and returns a camera that fits them, the
// lion and `also` into the panel.
fn set_scene(
  edit canvas: Canvas,
  instant: Instant,
  view: Camera,
  also: Box?,
  panel: Box,
) -> Camera {
  spots = Set.of([instant.head.from, instant.head.to, instant.tail.from, instant.tail.to]).keys()
  var scene = instant.figure(view).rough_bounds()
  if also is some(extra) { scene = scene.joined(extra) }
  for spot in spots {
    top = view.top_of(spot)
    scene = scene.joined(Box.around([top - point(0.2, 0), top + point(0.2, stub_metres)]))
  }

  picture = Box { ..panel, bottom: panel.bottom - caption_height }
  camera = view.fitted(scene, picture, max_pixels_per_metre)
  for top in spots.map(spot => camera.top_of(spot)).sorted_by(top => top.y) {
    draw_pole_top(edit canvas, top, stub_metres, camera.scale)
  }

  camera
}

fn draw_beat(edit canvas: Canvas, dance: Dance, instant: Instant, panel: Box) {
  head = dance.beats[instant.beat].head
  view = clear_view(instant, if instant.head.is_leap() { head.facing } else { head.spine })
  camera = set_scene(edit canvas, instant, view, none, panel)
  for flight in [instant.tail, instant.head] {
    if flight.from != flight.to { draw_arc(edit canvas, camera, flight) }
  }

  if instant.head.is_leap() {
    from = below(camera, instant.head.from)
    to = below(camera, instant.head.to)
    draw_measurement(edit canvas, from, to, instant.head.metres(), Pen { ..pencil, width: 1 })
  }

  draw_lion(edit canvas, instant.figure(camera))
  head_caption = "beat {instant.beat}, head: {words_for(instant.head)}"
  draw_caption(edit canvas, panel, 0, head_caption, pen_for(:head))
  draw_caption(edit canvas, panel, 1, "tail: {words_for(instant.tail)}", pen_for(:tail))
}

// The dancers know better than to try the move, so they're shown holding their poles.
fn draw_stop(edit canvas: Canvas, dance: Dance, mishap: Mishap, panel: Box) {
  Beat { head, tail, .. } = dance.last_beat()
  instant = Instant {
    beat: mishap.beat,
    head: Flight { role: :head, move: none, from: head.spot, to: head.spot },
    tail: Flight { role: :tail, move: none, from: tail.spot, to: tail.spot },
  }

  is_too_far = mishap.refusal.fault is :overstretched
  flight = refused_flight(dance, mishap)
  view = if is_too_far { clear_view(instant, head.facing) } else { view_of_cross(head, flight.to) }
  camera = set_scene(edit canvas, instant, view, refused_bounds(view, flight), panel)
  draw_lion(edit canvas, instant.figure(camera))
  draw_refused(edit canvas, camera, flight)
  if is_too_far {
    metres = tail.spot.metres_to(mishap.refusal.landing)
    from = below(camera, tail.spot)
    draw_measurement(edit canvas, from, below(camera, flight.to), metres, Pen {
      ..red_pen,
      width: 1.2,
    })
  }

  pen = Pen { ..red_pen, width: 1.6 }
  draw_caption(edit canvas, panel, 0, "beat {mishap.beat}: no {mishap.move.words()}", pen)
  draw_caption(edit canvas, panel, 1, "both dancers hold their poles", pen)
}

pub const spread_for_cross = 1.35

// A cross beside the lion is seen from its own side, and the floor is spread until the cross is
// below the dancers' feet. From the other side, it would be behind their legs.
fn view_of_cross(head: Dancer, cross: Spot) -> Camera {
  left = turned(head.spine, :left)
  squares_left = (cross.x - head.spot.x) * left.dx + (cross.y - head.spot.y) * left.dy
  view = if squares_left > 0 {
    side_view(turned(left, :left), :left)
  } else {
    side_view(head.spine, :right)
  }

  if squares_left == 0 { view } else { view.spread(spread_for_cross) }
}

// Where a measurement meets a pole's shaft.
fn below(camera: Camera, spot: Spot) -> Point {
  camera.top_of(spot) + point(0, 0.45 * camera.scale)
}

fn words_for(flight: Flight) -> Text { flight.move?.words() else "holds still" }
