import ./flights { Camera }
import ./floor { turned }
import ./ink { crimson, jade, scarlet }
import ./model { forest }
import ./instants { distinct_instants }
import ./moves { Dancer }
import ./paint { blots_of, is_inside }
import ./performance { perform }
import ./routine { parse }
import ./viewer { Axes, Mark, close_ups_on, drawing_of, groups_in, sheet_of }
import ./views { clear_view, spread_for_cross }

fn figure_with(head: Point) -> Figure {
  Figure {
    head,
    tail: point(0, 0),
    head_stance: each(Stance.all),
    tail_stance: each(Stance.all),
    scale: 100,
  }
}

fn drawn(figure: Figure) -> Mark {
  drawing_of((edit canvas) => draw_lion(edit canvas, figure)).group("lion")
}

test "the lion has two dancers and one head, however they stand" {
  lion = drawn(figure_with(each(point(250, -50), point(-100, 0), point(0, 0))))
  expect groups_in(lion, "athlete").size == 2 and groups_in(lion, "lion-head").size == 1
}

test "a lion that faces left is the mirror image of one that faces right" {
  figure = figure_with(point(150, -20))
  right = figure.rough_bounds()
  expect Figure { ..figure, head: point(-150, -20) }.rough_bounds()
    == Box { ..right, left: -right.right, right: -right.left }
}

// The points of a path, in the lion's own centimetres.
fn points_on(lion: Mark, path: Mark) -> List<Point> {
  Axes { origin, x, y } = lion.axes
  path.points().map(p => point((p - origin).dot(x), (p - origin).dot(y)) / x.length_squared())
}

// Points along a line, with many to each of its stretches.
fn along(line: [Point]) -> List<Point> {
  List
    .filled_by(
      line.size - 1,
      at => List.filled_by(11, n => line[at].mix(line[at + 1], F64(n) / 10)),
    )
    .flat_map(stretch => stretch)
}

// The cloth's place among the lion's marks, and its outline: along the ridge and back by the hem.
fn cloth_of(lion: Mark) -> (Int, List<Point>) {
  at = lion.children.find_where(mark => mark.get("fill") == scarlet) else panic("there's no cloth")
  (at, points_on(lion, lion.children[at]))
}

// Each goes through the hip, the knee and the cuff, and then round the paw.
fn legs_of(lion: Mark, athlete: Mark) -> List<List<Point>> {
  legs = athlete.paths().filter(path => path.get("stroke-width") == "19")
  paws = athlete.paths().filter(path => path.get("fill") == crimson or path.get("fill") == scarlet)
  expect legs.size == 2 and paws.size == 2
  List.filled_by(2, n => points_on(lion, legs[n]) + points_on(lion, paws[n]))
}

fn expect_no_leg_on_cloth(lion: Mark) {
  (cloth_at, cloth) = cloth_of(lion)
  for mark in lion.children[cloth_at..] {
    if mark.get("class") != "athlete" { continue }
    for leg in legs_of(lion, mark) { expect not along(leg).any(p => is_inside(p, cloth)) }
  }
}

test "the trailing leg isn't on top of the cloth when the lion leaps away from us" {
  stage = sheet_of("wheel left, leap 3, leap 2, rear, leap 3").group("stage")
  expect_no_leg_on_cloth(stage.group("lion"))
}

// A figure depends only on how the lion lies and faces, its last two moves, and the camera. So
// these are all that any routine can give, on the stage or in a close-up.
fn every_figure() -> List<Figure> {
  moves: List<Text> = [
    "step", "leap 2", "leap 3", "leap 4", "turn left", "turn right", "wheel left", "wheel right",
    "rear",
  ]

  // The cameras zoom to 100 pixels a metre, so that the SVG's rounding doesn't matter.
  metre = Box { left: 0, top: 0, right: 1, bottom: 1 }
  var figures = Map<Text, Figure>()
  for bearing in 0..16 {
    opening = "wheel left ".repeat(bearing / 4) + "turn left ".repeat(bearing % 4)
    for pair in moves.flat_map(first => moves.map(second => "{first} {second}")) {
      dance = perform(parse(opening + pair)).dance
      for instant in distinct_instants(dance) {
        Dancer { spine, facing, .. } = dance.beats[instant.beat].head
        var cameras: List<Camera> = [clear_view(instant, spine)]

        // A sideways leap is seen from its own side, whether it's danced or refused.
        is_at_rest = [instant.head, instant.tail].all(flight => flight.from == flight.to)
        is_sideways = facing == turned(spine, :left) or facing == turned(spine, :right)
        if is_sideways and (instant.head.is_leap() or is_at_rest) {
          cameras.push(clear_view(instant, facing))
        }

        if is_at_rest { cameras.push(cameras[0].spread(spread_for_cross)) }
        for camera in cameras + [Camera.oblique(:left), Camera.oblique(:right)] {
          figure = instant.figure(camera.fitted(metre, metre.grown(50), 100))
          lead = figure.lead()
          figures["{figure.head_stance} {figure.tail_stance} {lead.x.round()} {lead.y.round()}"] =
            figure
        }
      }
    }
  }

  figures.values()
}

fn distance_to(line: [Point], p: Point) -> F64 {
  line.map(other => (other - p).length()).min() else panic("the line is empty")
}

// A leg that's behind the cloth might still stick out through its back, or not come out at all.
test "whichever way the lion travels, its legs come out from beneath the cloth" {
  for figure in every_figure() {
    lion = drawn(figure)
    expect_no_leg_on_cloth(lion)

    (_, cloth) = cloth_of(lion)
    ridge = along(cloth[..cloth.size / 2])
    hem = along(cloth[cloth.size / 2..cloth.size - 1])
    for leg in lion.groups("athlete").flat_map(athlete => legs_of(lion, athlete)) {
      (hip, knee) = (leg[0], leg[1])
      expect distance_to(hem, hip) < distance_to(ridge, hip) and not is_inside(knee, cloth)
      expect along(leg).all(p => distance_to(ridge, p) > 8)
    }
  }
}

test "the cloth stays inside the lion's rough bounds, however it arches" {
  for figure in every_figure() {
    lion = drawn(figure)
    cloth = Box.around(lion.children[cloth_of(lion).0].points())
    expect figure.rough_bounds().joined(cloth) == figure.rough_bounds()
  }
}

// Writing keeps out of these boxes, so this is why it's clear of a lion of any size.
test "all of the lion's paint is inside its paint boxes" {
  for figure in every_figure() {
    boxes = figure.paint_boxes()
    for blot in blots_of(drawn(figure)) {
      if boxes.any(box => box.joined(blot.box) == box) { continue }
      for p in blot.line {
        expect boxes.any(box => box.grown(-blot.reach).overlaps(Box.around([p])))
      }
    }
  }
}

// The far arm and then the near one, each through its shoulder, its elbow and its hand.
fn tail_arms_of(lion: Mark) -> List<List<Point>> {
  arms = lion.groups("athlete")[0]
    .paths()
    .filter(path => path.get("stroke") == "#e3a877" and path.get("stroke-width") == "7")
  expect arms.size == 2
  arms.map(arm => points_on(lion, arm))
}

fn head_sash_of(lion: Mark) -> List<Point> {
  lion.groups("athlete")[1]
    .paths()
    .filter(path => path.get("stroke") == jade)
    .flat_map(path => along(points_on(lion, path)))
}

// The hem on the far side, which hangs lower than the near one.
fn far_hem_of(lion: Mark) -> List<Point> {
  hem = lion.paths().first_where(path => path.get("stroke") == "#eadfcb")
    else panic("there's no hem")
  along(points_on(lion, hem))
}

fn holds(arms: [List<Point>], line: [Point]) -> Bool {
  arms.all(arm => distance_to(line, arm[2]) < 2)
}

test "the tail dancer holds something in each of the forest's close-ups" {
  lion = close_ups_on(sheet_of(forest))[each(0..3)].group("lion")
  expect holds(tail_arms_of(lion), head_sash_of(lion) + far_hem_of(lion))
}

fn bones_of(arm: [Point]) -> Point {
  point((arm[1] - arm[0]).length(), (arm[2] - arm[1]).length())
}

test "the tail dancer grips the sash if he can reach it, or else the hem, with arms of his own length" {
  var on_sash = 0, on_hem = 0
  for figure in every_figure() {
    lion = drawn(figure)
    arms = tail_arms_of(lion)
    Pose { shoulder, arm, .. } = pose_for(:tail, figure.tail_stance)
    near = bones_of([shoulder, arm.joint, arm.end])
    far = bones_of([shoulder, arm.joint + point(4, -7), arm.end + point(8, -6)])
    expect (bones_of(arms[0]) - far).length() < 0.3 and (bones_of(arms[1]) - near).length() < 0.3
    expect arms.all(drawn_arm => (drawn_arm[0] - shoulder).length() < 0.1)

    expect not arms.any(drawn_arm => is_inside(drawn_arm[2], cloth_of(lion).1))

    // Within a centimetre of his full reach, either will do.
    sash = head_sash_of(lion)
    to_spare = min(near.x + near.y, far.x + far.y) - distance_to(sash, shoulder)
    if holds(arms, sash) and to_spare > -1 {
      on_sash += 1
    } else {
      expect to_spare < 1 and holds(arms, far_hem_of(lion))
      on_hem += 1
    }
  }

  expect on_sash > 100 and on_hem > 100
}
