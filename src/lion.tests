fn figure_with(head: Point) -> Figure {
  Figure {
    head,
    tail: point(0, 0),
    head_stance: each(Stance.all),
    tail_stance: each(Stance.all),
    scale: 100,
  }
}

test "the lion has two dancers and one head, however they stand" {
  var canvas = Canvas.new()
  draw_lion(edit canvas, figure_with(each(point(250, -50), point(-100, 0), point(0, 0))))
  svg = canvas.svg(1, 1, "")
  expect svg.count("class='athlete'") == 2 and svg.count("class='lion-head'") == 1
}

test "a lion that faces left is the mirror image of one that faces right" {
  figure = figure_with(point(150, -20))
  right = figure.bounds()
  expect Figure { ..figure, head: point(-150, -20) }.bounds()
    == Box { ..right, left: -right.right, right: -right.left }
}
