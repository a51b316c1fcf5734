// The dancers' bodies. Sizes are in centimetres, from the pole's plate, with the dancer facing
// right.
import ./canvas {
  Box, Canvas, Pen, Placement, Point, closed_curve, curve, direction, oval, point, polyline,
}
import ./ink {
  amber, black, crimson, draw_band, draw_dot, draw_fur, gold, jade, outline, scarlet, white,
}
import ./moves { Move, Role }

pub type Stance = poised | striding | flying | rearing

pub fn stance_for(move: Move?) -> Stance {
  match move {
    none | some(:turn(_)) => :poised
    some(:step | :wheel(_)) => :striding
    some(:leap(_)) => :flying
    some(:rear) => :rearing
  }
}

// A knee and an ankle, or an elbow and a hand.
pub data Limb { joint: Point, end: Point }

pub data Arms { near: Limb, far: Limb }

pub data Pose { hip: Point, shoulder: Point, face: Point, arm: Limb, near_leg: Limb, far_leg: Limb }

fn limb(joint_x: F64, joint_y: F64, end_x: F64, end_y: F64) -> Limb {
  Limb { joint: point(joint_x, joint_y), end: point(end_x, end_y) }
}

// The head dancer is upright under the lion's head. The tail dancer's back is the lion's back.
pub fn pose_for(role: Role, stance: Stance) -> Pose {
  match (role, stance) {
    (:head, :poised) => Pose {
      hip: point(-14, -72),
      shoulder: point(-3, -118),
      face: point(2, -137),
      arm: limb(23, -110, 40, -132),
      near_leg: limb(25, -50, 6, -9),
      far_leg: limb(6, -40, -14, -9),
    }
    (:head, :striding) => Pose {
      hip: point(-4, -80),
      shoulder: point(6, -126),
      face: point(11, -145),
      arm: limb(32, -118, 49, -140),
      near_leg: limb(35, -66, 30, -24),
      far_leg: limb(-10, -40, -34, -10),
    }
    (:head, :flying) => Pose {
      hip: point(-6, -50),
      shoulder: point(11, -94),
      face: point(18, -112),
      arm: limb(39, -92, 60, -110),
      near_leg: limb(36, -56, 62, -23),
      far_leg: limb(-38, -22, -79, -27),
    }
    (:head, :rearing) => Pose {
      hip: point(-2, -91),
      shoulder: point(-2, -139),
      face: point(-3, -159),
      arm: limb(21, -156, 27, -184),
      near_leg: limb(38, -103, 35, -61),
      far_leg: limb(3, -50, -3, -9),
    }
    (:tail, :poised) => Pose {
      hip: point(-28, -72),
      shoulder: point(18, -86),
      face: point(38, -92),
      arm: limb(35, -64, 62, -72),
      near_leg: limb(8, -48, 2, -9),
      far_leg: limb(-8, -40, -16, -9),
    }
    (:tail, :striding) => Pose {
      hip: point(-18, -78),
      shoulder: point(28, -92),
      face: point(48, -98),
      arm: limb(45, -70, 72, -78),
      near_leg: limb(18, -56, 16, -15),
      far_leg: limb(-22, -38, -48, -12),
    }
    (:tail, :flying) => Pose {
      hip: point(-22, -58),
      shoulder: point(25, -70),
      face: point(45, -76),
      arm: limb(48, -54, 75, -63),
      near_leg: limb(14, -36, -10, -6),
      far_leg: limb(-54, -31, -95, -38),
    }
    (:tail, :rearing) => Pose {
      hip: point(-10, -89),
      shoulder: point(38, -96),
      face: point(58, -101),
      arm: limb(55, -74, 81, -82),
      near_leg: limb(-51, -80, -92, -90),
      far_leg: limb(4, -49, -3, -9),
    }
  }
}

// Swings the trailing leg down and forward from the hip.
pub fn Pose.with_leg_lowered(self, radians: F64) -> Pose {
  turn = direction(-radians)
  far_leg = Limb {
    joint: @hip + (@far_leg.joint - @hip).rotate(turn),
    end: @hip + (@far_leg.end - @hip).rotate(turn),
  }

  Pose { ..self, far_leg }
}

// The space that the dancer takes at `at`. A paw reaches 21 cm from its ankle.
pub fn Pose.bounds(self, at: Point) -> Box {
  joints = [@hip, @face][..] + [@arm, @near_leg, @far_leg].flat_map(limb => [limb.joint, limb.end])
  Box.around((joints + @sash().ends.map(end => end[2])).map(p => at + p)).grown(21)
}

// The far arm is a little ahead of the near one, so that both can be seen.
pub fn Pose.arms(self) -> Arms {
  Arms { near: @arm, far: Limb { joint: @arm.joint + point(4, -7), end: @arm.end + point(8, -6) } }
}

// The band round the waist, which starts at its knot, and the two loose ends that stream back.
pub data Sash { band: [Point; 2], ends: [[Point; 3]; 2] }

pub fn Pose.sash(self) -> Sash {
  waist = @hip.mix(@shoulder, 0.26)
  side = (@shoulder - @hip).normalize_or_zero().perpendicular() * 9
  knot = waist - side
  Sash {
    band: [knot, waist + side],
    ends: [
      [knot, knot + point(-13, 4), knot + point(-25, 1)],
      [knot, knot + point(-10, 9), knot + point(-21, 12)],
    ],
  }
}

const skin: Str = "#e3a877"
const shirt: Str = "#26304d"

// `at` is where the dancer's pole is, or would be if it flew along underneath.
pub fn draw_athlete(edit canvas: Canvas, at: Point, pose: Pose, arms: Arms) {
  canvas.placed("athlete", Placement { at }, (edit inner) => {
    draw_arm(edit inner, pose.shoulder, arms.far)
    draw_leg(edit inner, pose.hip, pose.far_leg, amber, crimson)
    draw_torso(edit inner, pose)
    draw_leg(edit inner, pose.hip, pose.near_leg, gold, scarlet)
    draw_sash(edit inner, pose.sash())
    draw_arm(edit inner, pose.shoulder, arms.near)
    draw_face(edit inner, pose.face)
  })
}

// The trousers match the lion, with tiers of fur, and the shoes are its paws.
fn draw_leg(edit canvas: Canvas, hip: Point, leg: Limb, color: Str, trim: Str) {
  shin = (leg.end - leg.joint).normalize_or_zero()
  is_planted = leg.end.y > -10 and leg.end.x.abs() < 17 and shin.y > 0.8
  toes = if is_planted {
    point(1, 0)
  } else {
    (shin * 0.7 - shin.perpendicular()).normalize_or_zero()
  }

  sole = toes.perpendicular()
  paw = [point(-7, -4), point(-6, 8), point(8, 9), point(18, 7), point(15, 0), point(5, -4)]
  canvas.shape(closed_curve(paw.map(p => leg.end + toes * p.x + sole * p.y)), trim, outline)
  for x in [10.0, 15.0] {
    claw = leg.end + toes * x + sole * 4
    draw_band(edit canvas, polyline([claw, claw + toes * 2 + sole * 3]), 2, white)
  }

  cuff = leg.end - shin * 8
  draw_band(edit canvas, polyline([hip, leg.joint, cuff]), 19, color)
  for (from, to, share) in [
    (leg.joint, cuff, 1.0),
    (leg.joint, cuff, 0.4),
    (hip, leg.joint, 0.68),
  ] {
    along = (to - from).normalize_or_zero()
    middle = from.mix(to, share)
    across = along.perpendicular() * 9.5
    canvas.stroke(
      curve([
        middle - across * 0.8 - along * 5,
        middle - along * 3,
        middle + across * 0.8 - along * 5,
      ]),
      Pen { color: trim, width: 4 },
    )
    draw_fur(edit canvas, [middle - across, middle + along * 2.5, middle + across * 1.1], 6)
  }
}

fn draw_torso(edit canvas: Canvas, pose: Pose) {
  up = (pose.shoulder - pose.hip).normalize_or_zero()
  side = up.perpendicular()
  waist = pose.hip.mix(pose.shoulder, 0.3)
  chest = pose.hip.mix(pose.shoulder, 0.8)
  draw_band(edit canvas, polyline([pose.shoulder, pose.face]), 8, skin)
  body = [
    pose.hip - side * 10,
    waist - side * 10,
    chest - side * 14,
    pose.shoulder + up * 6,
    chest + side * 14,
    waist + side * 10,
    pose.hip + side * 10,
  ]
  canvas.shape(closed_curve(body), shirt, outline)
}

fn draw_sash(edit canvas: Canvas, sash: Sash) {
  for end in sash.ends { draw_band(edit canvas, curve(end), 3, jade) }
  draw_band(edit canvas, polyline(sash.band), 6, jade)
}

fn draw_arm(edit canvas: Canvas, shoulder: Point, arm: Limb) {
  draw_band(edit canvas, polyline([shoulder, arm.joint, arm.end]), 7, skin)
  draw_band(edit canvas, polyline([shoulder, shoulder.mix(arm.joint, 0.35)]), 10.5, shirt)
  draw_band(
    edit canvas,
    polyline([arm.joint.mix(arm.end, 0.72), arm.joint.mix(arm.end, 0.8)]),
    7,
    scarlet,
  )
  draw_dot(edit canvas, arm.end, 4.6, skin)
}

// A hand that's closed over what it holds.
pub fn draw_fist(edit canvas: Canvas, arm: Limb) {
  forward = (arm.end - arm.joint).normalize_or_zero()
  draw_dot(edit canvas, arm.end, 5.2, skin)
  for offset in [-1.7, 1.7] {
    knuckle = arm.end + forward.perpendicular() * offset
    fingers = polyline([knuckle + forward, knuckle + forward * 4.6])
    canvas.stroke(fingers, Pen { ..outline, width: 0.8 })
  }
}

// In profile, with the eyes on the next pole.
fn draw_face(edit canvas: Canvas, at: Point) {
  canvas.placed("face", Placement { at }, (edit inner) => {
    inner.shape(
      "M-10-2C-10-14 10-14 10-3L12.5 2.5L10 3.5C10 9 7 12 3 11C-4 9-10 6-10-2Z",
      skin,
      outline,
    )
    inner.shape("M-9 5C-16-12 4-18 10-7C4-8-1-6-3 0Z", black, outline)
    inner.stroke("M9.5-6.5Q0-8-10-2L-17-3M-10-2L-16 2", Pen { color: scarlet, width: 2.2 })
    inner.stroke("M4-3.2L8.5-2.2M6.5 6.5H9", Pen { color: black, width: 1 })
    inner.fill(oval(point(6.5, 0), 1.1, 1.1), black)
  })
}
