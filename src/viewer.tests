// Reads a sheet back as a viewer does, so that tests can ask where each mark is on the page.
import ./canvas { Box, Canvas, Point, direction, point }
import ./dance { PoleLimit }
import ./judging { judge_sources }
import ./lettering { text_width }
import ./model { text_of }
import ./moves { Move }
import ./performance { perform }
import ./routine { parse }
import ./sheet { draw_sheet }
import ./source { Source }

// Where a group's origin and its two unit steps are on the page.
pub data Axes { origin: Point, x: Point, y: Point }

pub fn Axes.at(self, p: Point) -> Point { @origin + @x * p.x + @y * p.y }

// A path, a line of writing, or a group of marks. `tag` is its line of the SVG.
pub data Mark { tag: Text, axes: Axes, children: List<Mark> }

pub fn sheet_for(moves: [Move], poles: PoleLimit? = none) -> Mark {
  sheet_of(text_of(moves), poles)
}

pub fn sheet_of(routine: Str, poles: PoleLimit? = none) -> Mark {
  read_svg(draw_sheet(perform(parse(routine), poles)))
}

// Each routine has a name and a text, and the first is the challenge.
pub fn contest_sheet_of(routines: [(Text, Text)]) -> Mark {
  sources = routines.map(((name, text)) => Source { name, bytes: copy text.bytes })
  read_svg(judge_sources(sources).draw_sheet())
}

// For a part of a sheet that's drawn by itself.
pub fn drawing_of(draw: fn(edit Canvas)) -> Mark {
  var canvas = Canvas.new()
  draw(edit canvas)
  read_svg(canvas.svg(1, 1, ""))
}

pub fn read_svg(svg: Str) -> Mark {
  lines = svg.lines().map(line => "{line}")
  page = Axes { origin: point(0, 0), x: point(1, 0), y: point(0, 1) }
  var open: List<Mark> = [Mark { tag: lines[0], axes: page, children: [] }]
  for line in lines[1..] {
    // A viewer shows nothing at all if a tag is left open.
    if line.starts_with("<path ") { expect line.ends_with("'/>") }
    if line.starts_with("<g role=") {
      expect line.ends_with("</g>") and line.count("<use ") == line.count("'/>")
    }

    if line == "</g>" {
      closed = close_group(edit open)
      open[open.size - 1].children.push(closed)
    } else if line.starts_with("<g ") or line.starts_with("<path ") {
      outer = open[open.size - 1].axes
      mark = Mark {
        tag: line,
        axes: transformed(outer, attribute(line, "transform")),
        children: [],
      }

      if line.starts_with("<g class=") {
        open.push(mark)
      } else {
        open[open.size - 1].children.push(mark)
      }
    }
  }

  expect open.size == 1
  close_group(edit open)
}

fn close_group(edit open: List<Mark>) -> Mark { open.pop() else panic("a group is closed twice") }

fn attribute(tag: Str, name: Str) -> Text {
  rest = tag.cut_text(" {name}='").1 else return ""
  rest.cut('\'').0
}

fn numbers_in(text: Str) -> List<F64> {
  text.words().map(word => word.to_float() else panic("{word} isn't a number"))
}

fn transformed(outer: Axes, transform: Str) -> Axes {
  var axes = outer
  for step in transform.split(')') {
    (name, some(arguments)) = step.trim().cut('(') else continue
    n = numbers_in(arguments)
    axes = match name {
      "translate" => Axes { ..axes, origin: axes.at(point(n[0], n[1])) }
      "scale" => Axes { ..axes, x: axes.x * n[0], y: axes.y * n[n.size - 1] }
      "skewX" => Axes { ..axes, y: axes.y + axes.x * n[0].to_radians().tan() }
      "rotate" => {
        turn = direction(n[0].to_radians())
        Axes { ..axes, x: axes.x * turn.x + axes.y * turn.y, y: axes.y * turn.x - axes.x * turn.y }
      }
      else => panic("can't read the transform {name}")
    }
  }

  axes
}

pub fn Mark.get(self, name: Str) -> Text { attribute(@tag, name) }
pub fn Mark.place(self) -> Point { @axes.origin }
pub fn Mark.text(self) -> Text { @get("aria-label").replace("&#39;", "'") }
pub fn Mark.is_writing(self) -> Bool { @get("role") == "img" }

// The beat that a lion's label or a close-up's caption begins with.
pub fn Mark.beat(self) -> Int {
  text = @text()
  text.trim_prefix("beat ").cut(',').0.to_int() else panic("{text} names no beat")
}

// These four look only at the marks directly inside a group.
pub fn Mark.groups(self, class: Str) -> List<Mark> {
  @children.filter(mark => mark.get("class") == class)
}

pub fn Mark.paths(self) -> List<Mark> { @children.filter(mark => mark.tag.starts_with("<path ")) }
pub fn Mark.writings(self) -> List<Mark> { @children.filter(mark => mark.is_writing()) }

pub fn Mark.group(self, class: Str) -> Mark {
  [only] = @groups(class) else panic("expected one {class}")
  only
}

pub fn close_ups_on(sheet: Mark) -> List<Mark> { sheet.group("studies").groups("study") }

// These three look at all that's in a mark, however deep.
pub fn groups_in(mark: Mark, class: Str) -> List<Mark> {
  inner = mark.children.flat_map(child => groups_in(child, class))
  if mark.get("class") == class { [mark] + inner } else { inner }
}

pub fn writings_in(mark: Mark) -> List<Mark> {
  if mark.is_writing() { [mark] } else { mark.children.flat_map(writings_in) }
}

pub fn texts_in(mark: Mark) -> List<Text> { writings_in(mark).map(line => line.text()) }

// The points that a path goes through.
pub fn Mark.points(self) -> List<Point> {
  @get("d").split_in(ascii_set("MLCAZ")).filter(part => not part.is_empty()).map(part => {
    n = numbers_in(part)
    @axes.at(point(n[n.size - 2], n[n.size - 1]))
  })
}

pub fn Mark.start(self) -> Point { @points()[0] }
pub fn Mark.end(self) -> Point { @points().last() else panic("the path is empty") }

// The middle of an oval or of a straight line.
pub fn Mark.center(self) -> Point { @points()[0].mix(@points()[1], 0.5) }

pub fn is_red(mark: Mark) -> Bool { mark.get("stroke") == "#d2202a" }

// The space that a line of writing takes, from its baseline to the top of a tall letter.
pub fn Mark.line_box(self) -> Box {
  Box.around([@place(), @axes.at(point(text_width(@text(), 16) - 3, -16))])
}

// The SVG rounds to a tenth of a pixel, and a square of the floor is many pixels wide.
pub fn is_near(a: Point, b: Point) -> Bool { (a - b).length() < 1 }

test "a mark's place allows for each group that it's in" {
  page = Axes { origin: point(5, 0), x: point(1, 0), y: point(0, 1) }
  axes = transformed(page, "translate(10 20) scale(-2 2) rotate(90)")
  mark = Mark { tag: "<path d='M0 0C1 1 2 2 3 0'/>", axes, children: [] }
  expect is_near(mark.start(), point(15, 20)) and is_near(mark.end(), point(15, 26))
  expect is_near(axes.at(point(0, 3)), point(21, 20))
}
