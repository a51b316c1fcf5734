// The colours and brushes for the lion and its dancers. Sizes are in centimetres.
import ./canvas { Canvas, Pen, Point, curve, oval }

pub const black: Str = "#241a1c"
pub const scarlet: Str = "#e5281e"
pub const crimson: Str = "#8f1420"
pub const gold: Str = "#ffc21a"
pub const amber: Str = "#f08a12"
pub const jade: Str = "#10a37f"
pub const blue: Str = "#1d6fd1"
pub const pink: Str = "#ff7fa3"
pub const white: Str = "#fffdf6"

pub const outline = Pen { color: black, width: 1.3 }

pub fn draw_dot(edit canvas: Canvas, center: Point, radius: F64, color: Str) {
  canvas.shape(oval(center, radius, radius), color, outline)
}

// A thick line with an inked edge.
pub fn draw_band(edit canvas: Canvas, path: Str, width: F64, color: Str) {
  canvas.stroke(path, Pen { color: black, width: width + 2 * outline.width })
  canvas.stroke(path, Pen { color, width })
}

// Fur trim along a curve. Each tuft is the round cap of a dash that has almost no length.
pub fn draw_fur(edit canvas: Canvas, points: [Point], width: F64, color: Str = white) {
  path = curve(points)
  tufts = "0.1 {(width * 0.62).to_fixed(1)}"
  canvas.stroke(path, Pen { color: black, width: width + 1.6 * outline.width, dashes: tufts })
  canvas.stroke(path, Pen { color, width, dashes: tufts })
}
