// The margin: the routine, the tally, the circled score, and a challenge or a note on what went
// wrong.
import math { tau }
import ./canvas {
  Canvas, Pen, Point, curve, direction, pencil, point, polyline, red_ink, red_pen, writing_pen,
}
import ./lettering { text_width, wrap, write, write_centered }
import ./paper { margin_left, square }
import ./pencilwork { draw_heading }
import ./performance { Performance }
import ./routine { Routine }
import ./score { Score }

const left = margin_left + square
const width = 280.0
const red_writing_pen = Pen { color: red_ink, width: 1.8 }

const listing_size = 14.0
const listing_rows = 15
const strokes_per_row = 25
const tally_rows = 2

pub fn draw_margin(edit canvas: Canvas, performance: Performance) {
  score = performance.score
  draw_heading(edit canvas, "the routine", point(left, 60))
  draw_listing(edit canvas, performance.routine, performance.mishap?.cue, 100)
  draw_tally(edit canvas, "leaps", score.leaps, 440)
  draw_tally(edit canvas, "poles", score.poles, 560)
  canvas.group("score", (edit inner) => draw_score(edit inner, score, point(left + 145, 790)))

  if performance.mishap is some(mishap) {
    canvas.group("note", (edit inner) => {
      draw_heading(edit inner, "the dance stops here", point(left, 960))
      draw_paragraph(edit inner, mishap.explanation(), 1000, red_writing_pen)
    })
  } else {
    draw_heading(edit canvas, "your turn", point(left, 960))
    draw_paragraph(edit canvas, challenge(score), 1000, writing_pen)
  }
}

fn challenge(score: Score) -> Text {
  if score.leaps == 0 {
    return "No leaps yet. How many can you dare, and on how few poles?"
  }

  "Can you fit the same {score.daring()}, onto fewer than {score.poles.with_commas()} poles?"
}

fn draw_paragraph(edit canvas: Canvas, text: Str, y: F64, pen: Pen) {
  for row, line in wrap(text, 17, width) {
    write(edit canvas, line, point(left, y + F64(row) * 30), 17, pen)
  }
}

// A word of the routine as it's copied out, `x` along its row.
data CopiedWord { text: Text, cue: Size, row: Int, x: F64 }

// Keeps the author's line breaks, and adds more where a line is too long.
fn lay_out(routine: Routine) -> List<CopiedWord> {
  var words = List<CopiedWord>(), row = 0, x = 0.0, depth = 0
  for at, cue in routine.cues {
    next = routine.cues.get(at + 1)
    has_comma = next?.line == cue.line and next?.word != :end and cue.word is not :repeat(_)
    text = cue.word.text() + if has_comma { "," } else { "" }
    if cue.word is :end { depth -= 1 }

    length = text_width(text, listing_size)
    if at > 0 and (cue.line != routine.cues[at - 1].line or x + length > width) {
      row += 1

      // A long word gives up as much of its indent as it has to, to stay on the page.
      x = min(F64(min(depth, 4)) * square, max(width - length, 0))
    }

    words.push(CopiedWord { text, cue: at, row, x })
    x += text_width("{text} ", listing_size)
    if cue.word is :repeat(_) { depth += 1 }
  }

  words
}

// Of a routine that's too long, this shows the start, or else the part that leads to the refused
// move.
fn draw_listing(edit canvas: Canvas, routine: Routine, refused_cue: Size?, y: F64) {
  words = lay_out(routine)
  first_row = if refused_cue is some(cue) { max(words[cue].row + 1 - listing_rows, 0) } else { 0 }
  if first_row > 0 {
    write(edit canvas, "...", point(left, y - 18), listing_size, writing_pen)
  }

  for word in words {
    if word.row < first_row { continue }
    at = point(left + word.x, y - 2 + F64(word.row - first_row) * square)
    if word.row == first_row + listing_rows {
      return write(edit canvas, "...", at - point(0, 4), listing_size, writing_pen)
    }

    pen = if word.cue == refused_cue { red_writing_pen } else { writing_pen }
    write(edit canvas, word.text, at, listing_size, pen)
  }
}

// Strokes in bundles of five, for as many as there's room for.
fn draw_tally(edit canvas: Canvas, label: Str, count: Int, y: F64) {
  draw_heading(edit canvas, "{label}: {count.with_commas()}", point(left, y))
  shown = min(count, strokes_per_row * tally_rows)
  canvas.group("tally-{label}", (edit inner) => {
    for n in 0..shown {
      bundle =
        point(left + 4 + F64(n % strokes_per_row / 5) * 60, y + 22 + F64(n / strokes_per_row) * 30)
      ends = if n % 5 == 4 {
        [point(-5, 18), point(38, 4)]
      } else {
        [point(F64(n % 5) * 10 + 2, 0), point(F64(n % 5) * 10, 22)]
      }

      from = bundle + ends[0] + inner.wobble(1.5)
      to = bundle + ends[1] + inner.wobble(1.5)
      inner.stroke(polyline([from, to]), Pen { ..pencil, width: 1.8 })
    }
  })

  if count > shown {
    write(
      edit canvas,
      "and {(count - shown).with_commas()} more",
      point(left + 100, y + 92),
      12,
      writing_pen,
    )
  }
}

// Leaps over poles, like a fraction.
fn draw_score(edit canvas: Canvas, score: Score, center: Point) {
  above = score.leaps.with_noun("leap", "leaps")
  below = "{score.poles.with_commas()} poles"
  size = min(36, 200 / max(text_width(above, 1), text_width(below, 1)))
  bold = Pen { color: red_ink, width: size / 10 }
  write_centered(edit canvas, above, center - point(0, 36), size, bold)
  canvas.stroke(curve([center + point(-92, 4), center, center + point(94, -1)]), red_pen)
  write_centered(edit canvas, below, center + point(0, 34), size, bold)

  // The pen goes a little more than once round, and spirals outward so that its ends miss.
  var ring = List<Point>()
  for n in 0..=14 {
    outward = direction(F64(n) / 12 * tau - 2.3) * (0.95 + F64(n) * 0.007)
    ring.push(center + outward.times(point(144, 106)) + canvas.wobble(3))
  }

  canvas.sketch(ring, Pen { ..red_pen, width: 4 })
}
