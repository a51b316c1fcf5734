// What the tail dancer's hands hold. Sizes are in centimetres, from his pole's plate.
import ./athlete { Arms, Limb, Pose, Sash }
import ./canvas { Point, direction }

const fist_width = 9.0

// `at` is where the head dancer is. It's none if his sash is out of reach.
pub fn grip_sash(tail: Pose, sash: Sash, at: Point) -> Arms? {
  var holds = List<Point>()
  for line in [sash.band[..], sash.ends[0][..], sash.ends[1][..]] {
    for n in 1..line.size {
      holds.append(List.filled_by(13, step => line[n - 1].mix(line[n], F64(step) / 12)))
    }
  }

  // The nearer the knot, the firmer the hold.
  grip(tail, holds.sorted_by(hold => (hold - sash.band[0]).length()).map(hold => at + hold))
}

// He holds the hem in front of him with his elbows bent, and `radians` below his shoulder.
pub fn grip_hem(tail: Pose, radians: F64) -> Arms {
  holds = [direction(radians + 0.2) * 46, direction(radians) * 51].map(hold => tail.shoulder + hold)
  grip(tail, holds) else panic("either arm reaches 51 cm")
}

// The near hand takes the first hold that it can reach. The far hand takes the first that's clear
// of it, or else the clearest.
fn grip(pose: Pose, holds: [Point]) -> Arms? {
  arms = pose.arms()
  near = try holds.filter_map(hold => reach(pose.shoulder, arms.near, hold)).first()
  far = try holds
    .filter_map(hold => reach(pose.shoulder, arms.far, hold))
    .min_by(arm => -min((arm.end - near.end).length(), fist_width))
  Arms { near, far }
}

// The same two bones with the hand at `target`, or none if they can't put it there.
fn reach(shoulder: Point, arm: Limb, target: Point) -> Limb? {
  upper = (arm.joint - shoulder).length()
  lower = (arm.end - arm.joint).length()
  distance = (target - shoulder).length()
  if not (upper - lower).abs() < distance <= upper + lower { return none }

  toward = (target - shoulder) / distance
  along = (upper * upper - lower * lower + distance * distance) / (2 * distance)
  aside = max(upper * upper - along * along, 0).sqrt()  // A straight arm can round to below 0.
  Limb { joint: shoulder + toward * along + toward.perpendicular() * aside, end: target }
}

// The hem runs through both fists. The pull fades along it, so that its two ends stay put.
pub fn pulled_hem(hem: [Point], arms: Arms) -> List<Point> {
  held = 1 + nearest(hem[1..hem.size - 1], arms.far.end)

  // It comes up from below the near fist, so that it shows on both sides of his hands.
  fists = [arms.far.end.mix(arms.near.end, 1.9), arms.near.end, arms.far.end]
  behind = List.filled_by(held, n => hem[n] + (fists[0] - hem[held]) * (F64(n) / F64(held)).powi(2))
  ahead = List.filled_by(hem.size - 1 - held, n => {
    fade = 1 - F64(n + 1) / F64(hem.size - 1 - held)
    hem[held + 1 + n] + (arms.far.end - hem[held]) * fade.powi(2)
  })

  behind + fists + ahead
}

pub fn nearest(line: [Point], to: Point) -> Int {
  line.find_min_by(p => (p - to).length()) else panic("the line has no points")
}
