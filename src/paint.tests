// Follows each path round its curves, so that tests can ask what the paint covers.
import math { pi }
import ./canvas { Box, Point, direction, point }
import ./viewer { Axes, Mark, groups_in, writings_in }

// One unbroken line on the page. `reach` is half its pen's width, and `box` allows for that.
pub data Blot { line: List<Point>, reach: F64, is_filled: Bool, box: Box }

// Those of every path in the mark, however deep.
pub fn blots_of(mark: Mark) -> List<Blot> {
  if not mark.tag.starts_with("<path ") { return mark.children.flat_map(blots_of) }

  reach = (mark.get("stroke-width").to_float() else 0) * mark.axes.y.length() / 2
  is_filled = mark.get("fill") != "none"
  lines_in(mark.get("d")).map(drawn => {
    line = drawn.map(p => mark.axes.at(p))
    Blot { line, reach, is_filled, box: Box.around(line).grown(reach) }
  })
}

pub fn Blot.touches(self, box: Box) -> Bool {
  @box.overlaps(box)
    and (@line.any(p => Box.around([p]).grown(@reach).overlaps(box))
      or (@is_filled and is_inside(box.center(), @line + [@line[0]])))
}

// The shape's last point is its first.
pub fn is_inside(p: Point, shape: [Point]) -> Bool {
  crossings = List.filled_by(shape.size - 1, at => (shape[at], shape[at + 1])).count(((a, b)) => {
    (a.y > p.y) != (b.y > p.y) and p.x < a.mix(b, (p.y - a.y) / (b.y - a.y)).x
  })

  crossings % 2 == 1
}

// The pencil's width and its tremor take the letters a little outside their line's box.
pub fn expect_no_writing_on_lions(sheet: Mark) {
  paint = groups_in(sheet, "lion").flat_map(blots_of)
  for line in writings_in(sheet) {
    box = line.line_box().grown(1.5)
    if paint.any(blot => blot.touches(box)) { panic("under or on a lion: {line.text()}") }
  }
}

const commands = ascii_set("MLHVCQAZlvq")
const points_per_curve = 8

fn lines_in(path: Str) -> List<List<Point>> {
  var lines = List<List<Point>>(), pen = point(0, 0), at = 0
  while at < path.size {
    command = path[at]
    end = at + 1 + (path[at + 1..].find_in(commands) else path.size - at - 1)
    n = path[at + 1..end].replace("-", " -")
      .words()
      .map(word => word.to_float() else panic("{word} isn't a number"))
    at = end
    if command == 'M' {
      pen = point(n[0], n[1])
      lines.push([pen])
      continue
    }

    edit line = lines[lines.size - 1]
    from = if command is 'a'..='z' { pen } else { point(0, 0) }
    controls: List<Point> = match command {
      'H' => [point(n[0], pen.y)]
      'V' | 'v' => [point(pen.x, from.y + n[0])]
      'Z' => [line[0]]
      'A' => [point(n[5], n[6])]
      else => n.chunks(2).map(pair => from + point(pair[0], pair[1]))
    }

    curve = [pen] + controls
    for step in 1..=points_per_curve {
      along = F64(step) / F64(points_per_curve)
      line.push(if command == 'A' { half_oval(curve, n[1], along) } else { bezier(curve, along) })
    }

    pen = curve[curve.size - 1]
  }

  lines
}

fn bezier(curve: [Point], along: F64) -> Point {
  if curve.size == 1 { return curve[0] }
  bezier(curve[..curve.size - 1], along).mix(bezier(curve[1..], along), along)
}

// The sheet's only arcs go from one side of an oval to the other.
fn half_oval(ends: [Point], height: F64, along: F64) -> Point {
  half = (ends[0].x - ends[1].x) / 2
  ends[0].mix(ends[1], 0.5) + direction(along * pi).times(point(half, -height * half.sign()))
}

test "paint covers a shape's inside, its curves and its pen's width" {
  axes = Axes { origin: point(100, 0), x: point(2, 0), y: point(0, 2) }
  tag = "<path d='M0 0H20v10q-10 20-20 0Z' fill='red' stroke-width='2'/>"
  [blot] = blots_of(Mark { tag, axes, children: [] }) else panic("there's one line")
  expect blot.box == Box { left: 98, top: -2, right: 142, bottom: 42 }
  for (x, y, is_covered) in [(120.0, 20.0, true), (120.0, 42.0, true), (101.0, 40.0, false)] {
    expect blot.touches(Box.around([point(x, y)]).grown(1)) == is_covered
  }
}
