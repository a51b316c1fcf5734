// The poles from above, on the paper's own squares, to show which ones earn their keep.
import ./canvas { Box, Canvas, Pen, Point, curve, oval, paper_color, pencil, point }
import ./dance { Dance }
import ./flights { Camera, distinct_flights, flight_on }
import ./floor { Spot, metres_per_square }
import ./lettering { write, write_centered }
import ./moves { Role }
import ./paper { square }
import ./pencilwork { caption_height, draw_arrowhead, draw_caption, pen_for }
import ./performance { Performance }

const reused_color: Str = "#ffd75e"

pub fn draw_plan(edit canvas: Canvas, performance: Performance, frame: Box) {
  dance = performance.dance
  camera = from_above(dance.poles.keys(), Box { ..frame, bottom: frame.bottom - caption_height })
  radius = min(camera.east.x * metres_per_square * 0.44, 11)

  // Each path bows to its own left, so that a way back doesn't lie on the way out.
  for flight in camera.visible_flights(distinct_flights(dance)) {
    from = camera.top_of(flight.from)
    to = camera.top_of(flight.to)
    bend = from.mix(to, 0.5)
      - (to - from).perpendicular() * if flight.role is :head { 0.12 } else { 0.2 }
    tip = to + (bend - to).normalize_or_zero() * radius
    pen = Pen { ..pen_for(flight.role), width: 1.1 }
    canvas.stroke(curve([from, bend, tip]), pen)
    if radius > 6 { draw_arrowhead(edit canvas, tip, bend, pen) }
  }

  counts = count_landings(dance)
  for spot in camera.visible_spots(dance.poles.keys()) {
    landings = counts.get(spot) else panic("every pole has had a landing")
    center = camera.top_of(spot)
    color = if landings > 1 { reused_color } else { paper_color }
    canvas.group("pole", (edit inner) => inner.shape(oval(center, radius, radius), color, pencil))
    if radius > 6 and landings < 100 {
      write_centered(edit canvas, "{landings}", center + point(1, 0), radius * 1.1, pencil)
    }
  }

  // These marks don't shrink to nothing with their poles, so that a long dance's start is found
  // too.
  canvas.group("opening", (edit inner) => {
    for role in Role.all {
      center = camera.top_of(flight_on(dance, 0, role).to)
      mark_opening(edit inner, role, center, max(radius + 2.5, 5))
    }
  })

  draw_key(edit canvas, frame)
}

// The head's pole is boxed and the tail's is ringed, so the two can be told apart where they
// overlap.
fn mark_opening(edit canvas: Canvas, role: Role, center: Point, reach: F64) {
  path = match role {
    :head => Box.around([center]).grown(reach).path()
    :tail => oval(center, reach + 1, reach + 1)
  }

  canvas.stroke(path, Pen { color: pen_for(role).color, width: 2.2 })
}

// The marks' row hangs below the frame, so that it takes no room from the poles. The captions are
// raised to keep their descenders out of it.
fn draw_key(edit canvas: Canvas, frame: Box) {
  raised = Box { ..frame, bottom: frame.bottom - 4 }
  draw_caption(edit canvas, raised, 0, "from above: landings per pole", pen_for(:head))
  draw_caption(edit canvas, raised, 1, "gold poles were used again", pen_for(:head))
  canvas.group("opening-key", (edit inner) => {
    for (role, x) in [(Role.head, -104.0), (Role.tail, 16.0)] {
      center = point(frame.center().x + x, frame.bottom + 9)
      mark_opening(edit inner, role, center, 4)
      write(edit inner, "{role.name} starts", center + point(11, 5), 12, pen_for(role))
    }
  })
}

// Taking the opening pose counts as a landing. Turning or rearing on a pole doesn't.
fn count_landings(dance: Dance) -> Map<Spot, Int> {
  var landings = Map<Spot, Int>()
  for beat in 0..dance.beats.size {
    for role in Role.all {
      flight = flight_on(dance, beat, role)
      if beat == 0 or flight.from != flight.to { landings.increment(flight.to) }
    }
  }

  landings
}

// Where there's room, a square of the floor is a whole or half number of the paper's.
fn from_above(spots: [Spot], frame: Box) -> Camera {
  floor = Box.around(spots.map(spot => point(F64(spot.x), -F64(spot.y))))
  fitting = min(frame.width() / (floor.width() + 1), frame.height() / (floor.height() + 1))
  pixels = if fitting < square {
    fitting
  } else {
    min((fitting / square * 2).floor() / 2, 3) * square
  }

  origin = frame.center() - floor.center() * pixels
  Camera {
    origin: (origin / square).map(n => n.round()) * square,
    east: point(pixels / metres_per_square, 0),
    north: point(0, -pixels / metres_per_square),
    scale: 0,
  }
}
