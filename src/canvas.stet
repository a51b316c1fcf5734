// Pens, paths and a surface that collects their marks as SVG. y grows downward.
import markup
import math { tau }
import random
import vectors { Vec2 }

pub type Point = Vec2<F64>

pub fn point(x: F64, y: F64) -> Point { Point { x, y } }

// The unit vector at this angle, clockwise from the right.
pub fn direction(radians: F64) -> Point { point(radians.cos(), radians.sin()) }

pub data Box { left: F64, top: F64, right: F64, bottom: F64 }

pub fn Box.around(points: [Point]) -> Box {
  require points.size > 0

  var low = points[0], high = points[0]
  for p in points {
    low = low.min(p)
    high = high.max(p)
  }

  Box { left: low.x, top: low.y, right: high.x, bottom: high.y }
}

pub fn Box.width(self) -> F64 { @right - @left }
pub fn Box.height(self) -> F64 { @bottom - @top }
pub fn Box.center(self) -> Point { point(@left + @right, @top + @bottom) / 2 }

pub fn Box.grown(self, by: F64) -> Box {
  Box { left: @left - by, top: @top - by, right: @right + by, bottom: @bottom + by }
}

pub fn Box.joined(self, other: Box) -> Box {
  Box {
    left: min(@left, other.left),
    top: min(@top, other.top),
    right: max(@right, other.right),
    bottom: max(@bottom, other.bottom),
  }
}

pub fn Box.overlaps(self, other: Box) -> Bool {
  @left < other.right and other.left < @right and @top < other.bottom and other.top < @bottom
}

pub fn Box.overlaps_any(self, others: [Box]) -> Bool { others.any(other => @overlaps(other)) }

pub fn Box.path(self) -> Text {
  corners = [point(@left, @top), point(@right, @top), point(@right, @bottom), point(@left, @bottom)]
  polyline(corners) + "Z"
}

pub data Pen { color: Str, width: F64, opacity: F64 = 1, dashes: Str = "none" }

pub const paper_color: Str = "#fbf7ea"
pub const graphite: Str = "#4b4a50"
pub const red_ink: Str = "#d2202a"
pub const pencil = Pen { color: graphite, width: 1.3, opacity: 0.85 }
pub const light_pencil = Pen { color: graphite, width: 0.9, opacity: 0.5 }
pub const writing_pen = Pen { color: graphite, width: 1.5 }
pub const red_pen = Pen { color: red_ink, width: 2.4 }

pub fn number(value: F64) -> Text {
  require value.is_finite()

  "{value.round_to(1) + 0}"  // Adding 0 turns -0 into 0.
}

pub fn pair(p: Point) -> Text { "{number(p.x)} {number(p.y)}" }

pub fn polyline(points: [Point]) -> Text { "M{points.map(pair).join("L")}" }

// A smooth path through all the points.
pub fn curve(points: [Point]) -> Text {
  require points.size >= 2

  spline([points[0]] + points + [points[points.size - 1]])
}

pub fn closed_curve(points: [Point]) -> Text {
  require points.size >= 3

  spline([points[points.size - 1]] + points + points[..2]) + "Z"
}

// A Catmull-Rom spline. The first and last points only steer it.
fn spline(points: [Point]) -> Text {
  var path = "M{pair(points[1])}"
  for i in 1..points.size - 2 {
    leaving = points[i] + (points[i + 1] - points[i - 1]) / 6
    arriving = points[i + 1] - (points[i + 2] - points[i]) / 6
    path.add("C{pair(leaving)} {pair(arriving)} {pair(points[i + 1])}")
  }

  path
}

pub fn oval(center: Point, rx: F64, ry: F64) -> Text {
  arc = "A{number(rx)} {number(ry)} 0 1 0 "
  left = pair(center - point(rx, 0))
  "M{left}{arc}{pair(center + point(rx, 0))}{arc}{left}Z"
}

// The hand's tremor has a fixed seed, so a routine always gives the same drawing.
pub type Canvas { marks: List<Html>, tremor: random.Rng }

pub fn Canvas.new() -> Canvas { Canvas { marks: [], tremor: random.new(8) } }

pub fn Canvas.wobble(edit self, reach: F64) -> Point {
  direction(@tremor.float() * tau) * (@tremor.float() * reach)
}

pub fn Canvas.add(edit self, take mark: Html) { @marks.push(mark) }

pub fn Canvas.fill(edit self, path: Str, color: Str, opacity: F64 = 1) {
  @add("<path d='{path}' fill='{color}' opacity='{opacity}'/>\n")
}

pub fn Canvas.stroke(edit self, path: Str, pen: Pen) { @shape(path, "none", pen) }

pub fn Canvas.shape(edit self, path: Str, color: Str, pen: Pen) {
  @add("""
    <path d='{path}' fill='{color}' stroke='{pen.color}' stroke-width='{number(pen.width)}' stroke-opacity='{pen.opacity}' stroke-dasharray='{pen.dashes}'/>

    """)
}

// Goes over a curve twice, the second time lightly and a little astray, as a pencil does.
pub fn Canvas.sketch(edit self, points: [Point], pen: Pen) {
  @stroke(curve(points), pen)
  var astray = List<Point>()
  for p in points { astray.push(p + @wobble(1.6)) }
  @stroke(curve(astray), Pen { ..pen, width: pen.width * 0.6, opacity: pen.opacity * 0.45 })
}

// Wraps what `draw` adds in a group. Its class says what the marks show.
pub fn Canvas.group(edit self, class: Str, draw: fn(edit Canvas)) {
  @add("<g class='{class}'>\n{@marks_of(draw)}</g>\n")
}

// Where a group's origin goes, and how it's scaled and then tilted clockwise.
pub data Placement { at: Point, scale: F64 = 1, is_mirrored: Bool = false, degrees: F64 = 0 }

pub fn Canvas.placed(edit self, class: Str, placement: Placement, draw: fn(edit Canvas)) {
  scale = placement.scale.round_to(6)
  across = if placement.is_mirrored { -scale } else { scale }
  transform = "translate({pair(placement.at)}) scale({across} {scale}) rotate({placement.degrees})"
  @add("<g class='{class}' transform='{transform}'>\n{@marks_of(draw)}</g>\n")
}

fn Canvas.marks_of(edit self, draw: fn(edit Canvas)) -> List<Html> {
  first = @marks.size
  draw(edit self)
  @marks.split_off(first)
}

pub fn Canvas.svg(self, width: Int, height: Int, title: Str) -> Text {
  document: Html = """
    <svg xmlns='http://www.w3.org/2000/svg' width='{width}' height='{height}' viewBox='0 0 {width} {height}' stroke-linecap='round' stroke-linejoin='round'>
    <title>{title}</title>
    {@marks}</svg>

    """
  document.xml()
}

expect pair(point(-0.04, 12.349)) == "0 12.3"
expect curve([point(0, 0), point(6, 0)]) == "M0 0C1 0 5 0 6 0"
expect Canvas.new().svg(1, 1, "a < b").contains("<title>a &lt; b</title>")
