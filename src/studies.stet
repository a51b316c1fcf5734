// Close-ups of single beats along the foot of the page, each seen from the side.
import ./canvas { Box, Canvas, Pen, pencil, point }
import ./dance { Dance }
import ./flights { Camera, Flight }
import ./floor { Heading, turned }
import ./lettering { write_centered }
import ./lion { draw_lion }
import ./moments { Instant, distinct_instants }
import ./pencilwork { draw_arc, draw_measurement, draw_pole_top, pen_for }
import ./performance { Performance }

const study_count = 3
const stub_metres = 0.75
const max_pixels_per_metre = 80.0
const caption_height = 48.0

pub fn draw_studies(edit canvas: Canvas, performance: Performance, frame: Box) {
  chosen = boldest_of_each_kind(distinct_instants(performance.dance), study_count)
  width = frame.width() / F64(chosen.size)
  for n, instant in chosen {
    left = frame.left + F64(n) * width
    panel = Box { ..frame, left: left + 8, right: left + width - 8 }
    canvas.group("study", (edit inner) => draw_study(edit inner, performance.dance, instant, panel))
  }
}

// Takes each of the head's bold moves once before it takes any again with another move of the
// tail's. The result is in the order of the dance.
fn boldest_of_each_kind(instants: [Instant], count: Size) -> List<Instant> {
  ranked = instants.sorted_by(instant => -instant.boldness())
  var chosen = List<Instant>()
  for is_strict in [true, false] {
    for instant in ranked {
      if chosen.size == count { break }
      if is_strict and instant.head.move is not some(:leap(_) | :rear) { continue }

      is_repeat = chosen.any(other => {
        other.head.move == instant.head.move and (is_strict or other.tail.move == instant.tail.move)
      })

      if not is_repeat { chosen.push(instant) }
    }
  }

  chosen.sorted_by(instant => instant.beat)
}

// Sees a leap go from left to right, and keeps the tail on the left even if the leap is sideways.
fn side_view(spine: Heading, across: Heading) -> Camera {
  away = turned(across, :left)
  depth = point(if spine == turned(across, :right) { -0.58 } else { 0.58 }, -0.24)
  Camera {
    origin: point(0, 0),
    east: point(F64(across.dx), 0) + depth * F64(away.dx),
    north: point(F64(across.dy), 0) + depth * F64(away.dy),
    scale: 1,
  }
}

fn draw_study(edit canvas: Canvas, dance: Dance, instant: Instant, panel: Box) {
  head = dance.beats[instant.beat].head
  view = side_view(head.spine, if instant.head.is_leap() { head.facing } else { head.spine })
  spots = Set.of([instant.head.from, instant.head.to, instant.tail.from, instant.tail.to]).keys()

  var scene = instant.figure(view).bounds()
  for spot in spots {
    top = view.top_of(spot)
    scene = scene.joined(Box.around([top - point(0.2, 0), top + point(0.2, stub_metres)]))
  }

  camera =
    view.fitted(scene, Box { ..panel, bottom: panel.bottom - caption_height }, max_pixels_per_metre)
  for top in spots.map(spot => camera.top_of(spot)).sorted_by(top => top.y) {
    draw_pole_top(edit canvas, top, stub_metres, camera.scale)
  }

  for flight in [instant.tail, instant.head] {
    if flight.from != flight.to { draw_arc(edit canvas, camera, flight) }
  }

  if instant.head.is_leap() {
    drop = point(0, 0.45 * camera.scale)
    from = camera.top_of(instant.head.from) + drop
    to = camera.top_of(instant.head.to) + drop
    draw_measurement(edit canvas, from, to, instant.head.metres(), Pen { ..pencil, width: 1 })
  }

  draw_lion(edit canvas, instant.figure(camera))
  draw_caption(
    edit canvas,
    panel,
    "beat {instant.beat}, head: {words_for(instant.head)}",
    "tail: {words_for(instant.tail)}",
  )
}

fn words_for(flight: Flight) -> Text { flight.move?.words() else "holds still" }

fn draw_caption(edit canvas: Canvas, panel: Box, head_line: Str, tail_line: Str) {
  middle = point(panel.center().x, panel.bottom)
  write_centered(edit canvas, head_line, middle - point(0, 28), 14, pen_for(:head))
  write_centered(edit canvas, tail_line, middle - point(0, 8), 14, pen_for(:tail))
}
