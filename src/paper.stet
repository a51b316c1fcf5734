// A page of a squared notebook, with a margin ruled down its right side.
import ./canvas { Canvas, Pen, oval, paper_color, point, polyline }

pub const page_width = 1600
pub const square = 20.0
pub const margin_left = 1260.0

const ruling = Pen { color: "#7fb0cf", width: 0.8, opacity: 0.42 }

pub fn draw_paper(edit canvas: Canvas, page_height: Int) {
  width = F64(page_width)
  height = F64(page_height)
  canvas.fill("M0 0H{width}V{height}H0Z", paper_color)

  var grid = ""
  for column in 1..80 { grid.add("M{F64(column) * square} 0V{height}") }
  for row in 1..page_height / 20 { grid.add("M0 {F64(row) * square}H{width}") }
  canvas.stroke(grid, ruling)

  for x in [margin_left - 4, margin_left] {
    canvas.stroke(polyline([point(x, 0), point(x, height)]), Pen { color: "#e58c8c", width: 1.2 })
  }

  for y in 150..page_height by 300 {
    canvas.shape(oval(point(28, F64(y)), 11, 11), "#d9d2c0", Pen { color: "#b9b09a", width: 1.5 })
  }
}
