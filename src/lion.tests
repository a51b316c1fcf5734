import ./ink { crimson, scarlet }
import ./viewer { Axes, Mark, sheet_of }

fn figure_with(head: Point) -> Figure {
  Figure {
    head,
    tail: point(0, 0),
    head_stance: each(Stance.all),
    tail_stance: each(Stance.all),
    scale: 100,
  }
}

test "the lion has two dancers and one head, however they stand" {
  var canvas = Canvas.new()
  draw_lion(edit canvas, figure_with(each(point(250, -50), point(-100, 0), point(0, 0))))
  svg = canvas.svg(1, 1, "")
  expect svg.count("class='athlete'") == 2 and svg.count("class='lion-head'") == 1
}

test "a lion that faces left is the mirror image of one that faces right" {
  figure = figure_with(point(150, -20))
  right = figure.bounds()
  expect Figure { ..figure, head: point(-150, -20) }.bounds()
    == Box { ..right, left: -right.right, right: -right.left }
}

// The points of a path, in the lion's own centimetres.
fn points_on(lion: Mark, path: Mark) -> List<Point> {
  Axes { origin, x, y } = lion.axes
  path.points().map(p => point((p - origin).dot(x), (p - origin).dot(y)) / x.length_squared())
}

// Points along a line, with many to each of its stretches.
fn along(line: [Point]) -> List<Point> {
  List
    .filled_by(
      line.size - 1,
      at => List.filled_by(21, n => line[at].mix(line[at + 1], F64(n) / 20)),
    )
    .flat_map(stretch => stretch)
}

fn is_inside(p: Point, shape: [Point]) -> Bool {
  crossings = List.filled_by(shape.size - 1, at => (shape[at], shape[at + 1])).count(((a, b)) => {
    (a.y > p.y) != (b.y > p.y) and p.x < a.mix(b, (p.y - a.y) / (b.y - a.y)).x
  })

  crossings % 2 == 1
}

// The cloth's place among the lion's marks, and its outline: along the ridge and back by the hem.
fn cloth_of(lion: Mark) -> (Int, List<Point>) {
  at = lion.children.find_where(mark => mark.get("fill") == scarlet) else panic("there's no cloth")
  (at, points_on(lion, lion.children[at]))
}

// Each goes from the hip to the cuff, and then round the paw.
fn legs_of(lion: Mark, athlete: Mark) -> List<List<Point>> {
  legs = athlete.paths().filter(path => path.get("stroke-width") == "19")
  paws = athlete.paths().filter(path => path.get("fill") == crimson or path.get("fill") == scarlet)
  expect legs.size == 2 and paws.size == 2
  List.filled_by(2, n => along(points_on(lion, legs[n]) + points_on(lion, paws[n])))
}

fn expect_no_leg_on_cloth(lion: Mark) {
  (cloth_at, cloth) = cloth_of(lion)
  for mark in lion.children[cloth_at..] {
    if mark.get("class") != "athlete" { continue }
    for leg in legs_of(lion, mark) { expect not leg.any(p => is_inside(p, cloth)) }
  }
}

test "the trailing leg isn't on top of the cloth when the lion leaps away from us" {
  stage = sheet_of("wheel left, leap 3, leap 2, rear, leap 3").group("stage")
  expect_no_leg_on_cloth(stage.group("lion"))
}
