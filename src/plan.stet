// The poles from above, on the paper's own squares, to show which ones earn their keep.
import ./canvas { Box, Canvas, Pen, Point, curve, oval, paper_color, pencil, point, writing_pen }
import ./dance { Dance }
import ./flights { Camera, distinct_flights, flight_on }
import ./floor { Spot, metres_per_square }
import ./lettering { pencilled, text_width, write, write_centered }
import ./moves { Role }
import ./paper { square }
import ./pencilwork { caption_height, draw_arrowhead, draw_caption, draw_heading, pen_for }
import ./performance { Performance }

const reused_color: Str = "#ffd75e"

pub fn draw_plan(edit canvas: Canvas, performance: Performance, frame: Box) {
  picture = Box { ..frame, bottom: frame.bottom - caption_height }
  draw_floor(edit canvas, performance.dance, from_above(performance.dance.poles.keys(), picture))
  draw_key(edit canvas, frame)
}

// The challenge's plan, and to its right the winner's, at the largest scale that suits both.
pub fn draw_both_plans(
  edit canvas: Canvas,
  challenge: Performance,
  winner: Performance,
  name: Str,
  frame: Box,
) {
  saved = challenge.score.poles - winner.score.poles
  heading = "{saved.with_noun("pole", "poles")} saved"
  draw_heading(edit canvas, heading, point(frame.left + 20, frame.top + 25))

  // A plan can reach 20 pixels past its picture, so there's twice that between the two.
  both = Box { ..frame, top: frame.top + 90, bottom: frame.bottom - caption_height }
  left = Box { ..both, right: both.center().x - 20 }
  right = Box { ..both, left: both.center().x + 20 }
  pixels = min(
    square_size(challenge.dance.poles.keys(), left),
    square_size(winner.dance.poles.keys(), right),
  )

  draw_named_floor(edit canvas, challenge, "the challenge", left, pixels)
  draw_named_floor(edit canvas, winner, name, right, pixels)
  draw_key(edit canvas, frame)
}

fn draw_named_floor(
  edit canvas: Canvas,
  performance: Performance,
  name: Str,
  picture: Box,
  pixels: F64,
) {
  poles = ": {performance.score.poles.with_commas()} poles"
  label = pencilled(name, 14, picture.width() - text_width(poles, 14)) + poles
  canvas.group("floor", (edit inner) => {
    write_centered(edit inner, label, point(picture.center().x, picture.top - 32), 14, writing_pen)
    draw_floor(
      edit inner,
      performance.dance,
      centered(performance.dance.poles.keys(), picture, pixels),
    )
  })
}

fn draw_floor(edit canvas: Canvas, dance: Dance, camera: Camera) {
  radius = min(camera.east.x * metres_per_square * 0.44, 11)

  // Each path bows to its own left, so that a way back doesn't lie on the way out.
  for flight in camera.visible_flights(distinct_flights(dance)) {
    from = camera.top_of(flight.from)
    to = camera.top_of(flight.to)
    bend = from.mix(to, 0.5)
      - (to - from).perpendicular() * if flight.role is :head { 0.12 } else { 0.2 }
    tip = to + (bend - to).normalize_or_zero() * radius
    pen = Pen { ..pen_for(flight.role), width: 1.1 }
    canvas.stroke(curve([from, bend, tip]), pen)
    if radius > 6 { draw_arrowhead(edit canvas, tip, bend, pen) }
  }

  counts = count_landings(dance)
  for spot in camera.visible_spots(dance.poles.keys()) {
    landings = counts.get(spot) else panic("every pole has had a landing")
    center = camera.top_of(spot)
    color = if landings > 1 { reused_color } else { paper_color }
    canvas.group("pole", (edit inner) => inner.shape(oval(center, radius, radius), color, pencil))
    if radius > 6 and landings < 100 {
      write_centered(edit canvas, "{landings}", center + point(1, 0), radius * 1.1, pencil)
    }
  }

  // These marks don't shrink to nothing with their poles, so that a long dance's start is found
  // too.
  canvas.group("opening", (edit inner) => {
    for role in Role.all {
      center = camera.top_of(flight_on(dance, 0, role).to)
      mark_opening(edit inner, role, center, max(radius + 2.5, 5))
    }
  })
}

// The head's pole is boxed and the tail's is ringed, so the two can be told apart where they
// overlap.
fn mark_opening(edit canvas: Canvas, role: Role, center: Point, reach: F64) {
  path = match role {
    :head => Box.around([center]).grown(reach).path()
    :tail => oval(center, reach + 1, reach + 1)
  }

  canvas.stroke(path, Pen { color: pen_for(role).color, width: 2.2 })
}

// The marks' row hangs below the frame, so that it takes no room from the poles. The captions are
// raised to keep their descenders out of it.
fn draw_key(edit canvas: Canvas, frame: Box) {
  raised = Box { ..frame, bottom: frame.bottom - 4 }
  draw_caption(edit canvas, raised, 0, "from above: landings per pole", pen_for(:head))
  draw_caption(edit canvas, raised, 1, "gold poles were used again", pen_for(:head))
  canvas.group("opening-key", (edit inner) => {
    for (role, x) in [(Role.head, -104.0), (Role.tail, 16.0)] {
      center = point(frame.center().x + x, frame.bottom + 9)
      mark_opening(edit inner, role, center, 4)
      write(edit inner, "{role.name} starts", center + point(11, 5), 12, pen_for(role))
    }
  })
}

// Taking the opening pose counts as a landing. Turning or rearing on a pole doesn't.
fn count_landings(dance: Dance) -> Map<Spot, Int> {
  var landings = Map<Spot, Int>()
  for beat in 0..dance.beats.size {
    for role in Role.all {
      flight = flight_on(dance, beat, role)
      if beat == 0 or flight.from != flight.to { landings.increment(flight.to) }
    }
  }

  landings
}

fn from_above(spots: [Spot], frame: Box) -> Camera {
  centered(spots, frame, square_size(spots, frame))
}

fn floor_of(spots: [Spot]) -> Box {
  Box.around(spots.map(spot => point(F64(spot.x), -F64(spot.y))))
}

// In pixels. Where there's room, a square of the floor is a whole or half number of the paper's.
fn square_size(spots: [Spot], frame: Box) -> F64 {
  floor = floor_of(spots)
  fitting = min(frame.width() / (floor.width() + 1), frame.height() / (floor.height() + 1))
  if fitting < square { fitting } else { min((fitting / square * 2).floor() / 2, 3) * square }
}

fn centered(spots: [Spot], frame: Box, pixels: F64) -> Camera {
  origin = frame.center() - floor_of(spots).center() * pixels
  Camera {
    origin: (origin / square).map(n => n.round()) * square,
    east: point(pixels / metres_per_square, 0),
    north: point(0, -pixels / metres_per_square),
    scale: 0,
  }
}
