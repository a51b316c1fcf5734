// The pencilled parts of a picture: poles, flight arcs, measurements, headings and captions.
import ./canvas {
  Box, Canvas, Pen, Point, direction, graphite, light_pencil, oval, paper_color, pencil, point,
  polyline, writing_pen,
}
import ./flights { Camera, Flight }
import ./lettering { text_box, text_width, write, write_centered }
import ./moves { Role }

const plate_metres = 0.17
const shaft_metres = 0.04

// The tail's lines are dashed, and in blue pencil.
pub fn pen_for(role: Role) -> Pen {
  match role {
    :head => Pen { color: graphite, width: 1.7, opacity: 0.9 }
    :tail => Pen { color: "#3f6fa3", width: 1.5, opacity: 0.85, dashes: "6 5" }
  }
}

// `scale` is pixels to the metre.
pub fn draw_pole(edit canvas: Canvas, top: Point, metres: F64, scale: F64) {
  base = oval(top + point(0, metres * scale), 0.12 * scale, 0.04 * scale)
  canvas.shape(base, "#e6e0d0", light_pencil)
  draw_pole_top(edit canvas, top, metres, scale)
}

// The plate, and so many metres of the shaft below it.
pub fn draw_pole_top(edit canvas: Canvas, top: Point, metres: F64, scale: F64) {
  foot = top + point(0, metres * scale)
  half = point(shaft_metres * scale, 0)
  plate = plate_metres * scale
  outline = Pen { ..pencil, width: min(pencil.width, 0.3 + scale / 80) }
  canvas.group("pole", (edit inner) => {
    inner.shape(polyline([foot - half, top - half, top + half, foot + half]), "#f1ebdb", outline)
    inner.stroke(
      polyline([top + half * 0.45, foot + half * 0.45 + inner.wobble(half.x * 0.3)]),
      Pen { color: graphite, width: half.x * 0.8, opacity: 0.22 },
    )
    inner.shape(oval(top + point(0, plate * 0.2), plate, plate * 0.33), "#b5b0a8", outline)
    inner.shape(oval(top, plate, plate * 0.33), paper_color, outline)
  })
}

pub fn draw_arrowhead(edit canvas: Canvas, tip: Point, from: Point, pen: Pen) {
  back = (from - tip).normalize_or_zero() * min(9, (from - tip).length())
  barbs = [tip + back.rotate(direction(0.42)), tip, tip + back.rotate(direction(-0.42))]
  canvas.stroke(polyline(barbs), Pen { ..pen, dashes: "none" })
}

pub fn draw_arc(edit canvas: Canvas, camera: Camera, flight: Flight) {
  pen = pen_for(flight.role)
  points = List.filled_by(9, n => camera.along(flight, F64(n) / 8))
  canvas.group("arc", (edit inner) => {
    inner.sketch(points, pen)
    draw_arrowhead(edit inner, points[8], points[7], pen)
  })
}

const number_size = 13.0

fn number_text(metres: F64) -> Text { "{metres.to_fixed(1)} m" }

// The space that a measurement's number takes.
pub fn number_box(from: Point, to: Point, metres: F64) -> Box {
  text_box(number_text(metres), from.mix(to, 0.5), number_size)
}

// Rubs the paper clean for the writing that will take this space.
pub fn draw_patch(edit canvas: Canvas, space: Box) {
  canvas.fill(oval(space.center(), space.width() * 0.6, space.height() * 0.68), paper_color, 0.94)
}

// A line with an arrow at each end, and its length written on a patch.
pub fn draw_measurement(edit canvas: Canvas, from: Point, to: Point, metres: F64, pen: Pen) {
  middle = from.mix(to, 0.5)
  canvas.group("measurement", (edit inner) => {
    inner.stroke(polyline([from, to]), pen)
    draw_arrowhead(edit inner, from, middle, pen)
    draw_arrowhead(edit inner, to, middle, pen)
    draw_patch(edit inner, number_box(from, to, metres))
    write_centered(edit inner, number_text(metres), middle, number_size, Pen {
      ..pen,
      width: 1.5,
      opacity: 1,
    })
  })
}

const heading_size = 19.0

// The words go just above `start` and run to its right, and they're underlined.
pub fn draw_heading(edit canvas: Canvas, text: Str, start: Point) {
  write(edit canvas, text, start + point(0, -2), heading_size, Pen { ..writing_pen, width: 1.9 })
  canvas.sketch([start + point(-2, 8), start + point(text_width(text, heading_size), 7)], pencil)
}

pub const caption_height = 52.0

// Writes one of the two rows at the foot of a panel.
pub fn draw_caption(edit canvas: Canvas, panel: Box, row: Int, text: Str, pen: Pen) {
  center = point(panel.center().x, panel.bottom - 28 + F64(row) * 20)
  write_centered(edit canvas, text, center, 14, pen)
}
