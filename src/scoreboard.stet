// The top of a contest's standings, as it's drawn on the sheet.
import ./canvas { Box, Canvas, Pen, Point, pencil, point, red_pen, writing_pen }
import ./contest { Contest, Standing }
import ./lettering { pencilled, text_width, write }
import ./pencilwork { draw_heading }

const most_rows = 8
const row_height = 40.0
const size = 17.0

// The columns, from the frame's left. The count of poles is set against its right end.
const place_x = 20.0
const name_x = 64.0
const name_width = 230.0
const poles_right = 434.0
const tag_x = 440.0

pub fn draw_scoreboard(edit canvas: Canvas, contest: Contest, frame: Box) {
  heading = if contest.standings[0].has_won() { "the standings" } else { "the challenge stands" }
  draw_heading(edit canvas, heading, point(frame.left + place_x, frame.top + 25))

  var start = point(frame.left, frame.top + 71)
  for standing in contest.standings.first_items(most_rows) {
    canvas.group("standing", (edit inner) => draw_row(edit inner, contest, standing, start))
    start.y += row_height
  }

  more = contest.standings.size - most_rows
  if more > 0 {
    write(edit canvas, "and {more.with_commas()} more", start + point(name_x, 0), size, writing_pen)
  }
}

// `start` is the left end of the row's baseline.
fn draw_row(edit canvas: Canvas, contest: Contest, standing: Standing, start: Point) {
  place: Text = if standing.placing is some(placing) { "{placing.place}." } else { "out" }
  name = pencilled(contest.name_of(standing), size, name_width)
  write(edit canvas, place, start + point(place_x, 0), size, writing_pen)
  write(edit canvas, name, start + point(name_x, 0), size, writing_pen)
  if standing.placing is some(placing) {
    poles = "{placing.poles.with_commas()} poles"
    write(
      edit canvas,
      poles,
      start + point(poles_right - text_width(poles, size), 0),
      size,
      writing_pen,
    )
  }

  if standing.is_challenge() {
    write(edit canvas, "the challenge", start + point(tag_x, 0), 12, pencil)
  }

  if standing.has_won() { draw_ring(edit canvas, start + point(0, -6)) }
}

// A long loop round a row, from the middle of its left end. The pen overshoots where it began.
fn draw_ring(edit canvas: Canvas, left: Point) {
  right = poles_right + 18
  var ring: List<Point> = [point(70, -15), point(24, -15), point(2, 0), point(24, 16)]
  for x in [70.0, right / 2, right - 70, right - 22] { ring.push(point(x, 17)) }
  ring.push(point(right, 0))
  for x in [right - 22, right - 70, right / 2, 90.0, 44.0] { ring.push(point(x, -18)) }
  canvas.sketch(ring.map(p => left + p), Pen { ..red_pen, width: 2 })
}
