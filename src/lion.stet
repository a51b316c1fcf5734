// The whole lion: two dancers, the head, and the cloth that joins them. The near hem is lifted, so
// that the dancers can be seen at work. Sizes are in centimetres, with the lion facing right.
import math { pi }
import ./athlete { Arms, Pose, Stance, draw_athlete, draw_fist, pose_for }
import ./canvas { Box, Canvas, Pen, Placement, Point, closed_curve, curve, point, polyline }
import ./grip { grip_hem, grip_sash, nearest, pulled_hem }
import ./ink { amber, crimson, draw_dot, draw_fur, gold, jade, outline, scarlet }
import ./lion_head { draw_lion_head }

// `head` and `tail` are where the dancers' feet are on the page, and `scale` is pixels to the
// metre.
pub data Figure { head: Point, tail: Point, head_stance: Stance, tail_stance: Stance, scale: F64 }

// How the lion's head is carried: its tilt in degrees, and how far its jaw is open.
table carriage(stance: Stance) -> (F64, F64) {
  :poised   => (2, 7)
  :striding => (6, 9)
  :flying   => (-7, 15)
  :rearing  => (-17, 17)
}

// The lion faces away from its tail.
fn Figure.is_mirrored(self) -> Bool { @head.x < @tail.x }

// Where the head dancer is, measured from the tail dancer.
fn Figure.lead(self) -> Point {
  apart = (@head - @tail) * (100 / @scale)
  point(apart.x.abs(), apart.y)
}

// The middle of the lion's head, which is held by the rim behind its jaw.
fn Figure.mask(self) -> Point {
  @lead() + pose_for(:head, @head_stance).arm.end + point(30, -31)
}

// Where a label can go, so many centimetres in front of the middle of the lion's head.
pub fn Figure.above_horn(self, ahead: F64) -> Point {
  @on_page(@mask() + point(ahead, -76)) - point(0, 12)
}

fn Figure.on_page(self, p: Point) -> Point {
  @tail + point(if @is_mirrored() { -p.x } else { p.x }, p.y) * (@scale / 100)
}

// One box for the whole lion, for framing a picture and for spacing lions apart. It's quick to
// find, but a paw may stick out of it, so writing keeps clear of `paint_boxes` instead.
pub fn Figure.rough_bounds(self) -> Box {
  mask = @mask()
  rear = -115.0  // The plume reaches nearly as far back as a kicking leg does.
  corners = [point(rear, 5), point(rear, -185), mask + point(75, -80), @lead() + point(0, 5)]
  Box.around(corners.map(p => @on_page(p)))
}

// Boxes that together hold all of the lion's paint, for keeping writing off it. They leave out the
// paper in its corners, so that writing can still come close.
pub fn Figure.paint_boxes(self) -> List<Box> {
  tail_pose = pose_for(:tail, @tail_stance)
  cloth = @cloth()
  var parts: List<Box> = [
    tail_pose.bounds(point(0, 0)),
    pose_under(cloth, @head_stance).bounds(@lead()),
    Box.around([@mask() + point(-72, -79), @mask() + point(75, 83)]),
    Box.around([cloth.rump, cloth.rump + point(-70, -74)]),  // the plume
  ]

  // The cloth is taken a quarter at a time, with its far hem both hanging and pulled.
  edges = [cloth.line(-1), cloth.far_hem(), pulled_hem(cloth.far_hem(), cloth.hem_grip(tail_pose))]
  for quarter in 0..4 {
    points = edges.flat_map(edge => copy edge[4 * quarter..edge.size - 4 * (3 - quarter)])
    parts.push(Box.around(points).grown(10))
  }

  parts.map(part => {
    Box.around([@on_page(point(part.left, part.top)), @on_page(point(part.right, part.bottom))])
  })
}

fn Figure.cloth(self) -> Cloth {
  Cloth {
    rump: pose_for(:tail, @tail_stance).hip + point(-12, -16),
    neck: @mask() + point(-22, -25),
  }
}

pub fn draw_lion(edit canvas: Canvas, figure: Figure) {
  tail_pose = pose_for(:tail, figure.tail_stance)
  (degrees, gape) = carriage(figure.head_stance)
  cloth = figure.cloth()
  head_pose = pose_under(cloth, figure.head_stance)
  on_sash = grip_sash(tail_pose, head_pose.sash(), figure.lead())
  tail_arms = on_sash else cloth.hem_grip(tail_pose)
  placement = Placement {
    at: figure.tail,
    scale: figure.scale / 100,
    is_mirrored: figure.is_mirrored(),
  }

  // Both dancers go between the lining and the cloth, so that they're inside the costume.
  canvas.placed("lion", placement, (edit lion) => {
    draw_lining(edit lion, cloth, if on_sash is none { tail_arms } else { none })
    draw_athlete(edit lion, point(0, 0), tail_pose, tail_arms)
    draw_athlete(edit lion, figure.lead(), head_pose, head_pose.arms())
    for arm in [tail_arms.far, tail_arms.near] { draw_fist(edit lion, arm) }
    draw_plume(edit lion, cloth.rump)
    draw_cloth(edit lion, cloth)
    draw_lion_head(edit lion, Placement { at: figure.mask(), degrees }, gape)
  })
}

// Where the cloth hangs steeply behind a leaping head dancer, his trailing leg hangs with it.
fn pose_under(cloth: Cloth, stance: Stance) -> Pose {
  pose = pose_for(:head, stance)
  if stance is :flying { pose.with_leg_lowered(cloth.steepness() * 1.5) } else { pose }
}

data Cloth { rump: Point, neck: Point }

// From the rump to the neck, in radians.
fn Cloth.climb(self) -> F64 { (@rump.y - @neck.y).atan2(@neck.x - @rump.x) }

const gentle_climb = 0.5

fn Cloth.steepness(self) -> F64 { max(@climb() - gentle_climb, 0) }

// Where the cloth doesn't climb, it would hide the tail dancer's hands unless he lowered them.
fn Cloth.hem_grip(self, tail: Pose) -> Arms { grip_hem(tail, max(gentle_climb - @climb(), 0)) }

// The cloth arches over the tail dancer's back, and sweeps up to the head. A steep one bows
// backward, to leave room for the head dancer.
fn Cloth.spine(self, along: F64) -> Point {
  span = @neck.x - @rump.x
  back = @rump + point(span * 0.18, -66) + point(-50, -50) * @steepness()
  withers = @neck + point(-span * 0.38, 18) + point(-100, -30) * @steepness()
  middle = back.mix(withers, along)
  @rump.mix(back, along).mix(middle, along).mix(middle.mix(withers.mix(@neck, along), along), along)
}

// `along` goes from 0 at the rump to 1 at the neck, and `down` from -1 at the ridge to 1 at the
// hem.
fn Cloth.at(self, along: F64, down: F64) -> Point {
  forward = (@spine(along + 0.02) - @spine(along - 0.02)).normalize_or_zero()
  ripple = (along * 5 * pi).sin() * 1.6 * (down + 1.6)
  @spine(along) + forward.perpendicular() * (down * (17 + 3 * along) + ripple)
}

fn Cloth.line(self, down: F64) -> List<Point> { List.filled_by(17, n => @at(F64(n) / 16, down)) }

// The far side of the cloth hangs lower, and shows behind the dancers.
fn Cloth.far_hem(self) -> List<Point> {
  List.filled_by(17, n => {
    along = F64(n) / 16
    @at(along, 1) + point(0, 30 * (along * pi).sin() + 8)
  })
}

// The tail dancer holds the far hem, since pulling the near one down would hide him.
fn draw_lining(edit canvas: Canvas, cloth: Cloth, held_by: Arms?) {
  hanging = cloth.far_hem()
  hem = if held_by is some(arms) { pulled_hem(hanging, arms) } else { hanging }
  canvas.shape(closed_curve(cloth.line(0) + hem.reversed()), crimson, outline)
  if held_by is some(arms) { draw_creases(edit canvas, cloth, arms.far.end) }
  draw_fur(edit canvas, hem, 6, "#eadfcb")
}

// They fan out from the hand that pulls the lining.
fn draw_creases(edit canvas: Canvas, cloth: Cloth, hand: Point) {
  above = F64(nearest(cloth.line(1), hand)) / 16
  for ahead in [0.0, 0.14, 0.28] {
    toward = cloth.at(above + (1 - above) * ahead, 1)
    canvas.stroke(polyline([hand, hand.mix(toward, 0.8)]), Pen {
      ..outline,
      width: 1,
      opacity: 0.6,
    })
  }
}

fn draw_cloth(edit canvas: Canvas, cloth: Cloth) {
  canvas.shape(closed_curve(cloth.line(-1) + cloth.line(1).reversed()), scarlet, outline)

  // Two rows of scales, each tucked under the row above.
  count = ((cloth.neck - cloth.rump).length() / 15).to_int_clamped(8, 30)
  for (top, shift, color) in [(-0.15, 0.0, amber), (-0.85, 0.5, gold)] {
    for n in 0..count {
      from = (F64(n) + shift) / F64(count)
      to = from + 1 / F64(count)
      edge = [
        cloth.at(from, top),
        cloth.at(from * 0.85 + to * 0.15, top + 0.5),
        cloth.at((from + to) / 2, top + 0.74),
        cloth.at(from * 0.15 + to * 0.85, top + 0.5),
        cloth.at(to, top),
      ]
      canvas.shape(curve(edge), color, Pen { ..outline, width: 0.9 })
      draw_dot(edit canvas, cloth.at((from + to) / 2, top + 0.36), 1.9, jade)
    }
  }

  draw_fur(edit canvas, cloth.line(-1), 9)
  draw_fur(edit canvas, [cloth.at(0, -1), cloth.at(-0.02, 0)] + cloth.line(1), 8)
}

fn draw_plume(edit canvas: Canvas, rump: Point) {
  canvas.placed("plume", Placement { at: rump + point(-6, -16) }, (edit plume) => {
    plume.shape(
      "M0 6C-30 14-50-4-62-26C-48-24-44-20-40-18C-46-32-44-44-36-56C-32-44-26-38-22-36C-20-44-14-48-8-50C-12-32 6-20 4 0Z",
      gold,
      outline,
    )
    plume.fill(
      "M-2 2C-20 4-32-6-38-12C-30-12-26-12-24-10C-30-20-32-28-32-36C-22-24-6-18-2 2Z",
      scarlet,
    )
  })
}
