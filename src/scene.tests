// Compares a picture's marks with the model. The program's camera isn't trusted, so a test works
// out the view from the poles that were drawn, and then asks that the other marks agree with it.
import ./athlete { Stance, pose_for }
import ./canvas { Box, Point, point }
import ./floor { Spot }
import ./model { Hop, Tracks, head_leaps, metres_between }
import ./moves { Move, Role }
import ./viewer { Axes, Mark, is_near, is_red }

// A way of putting the floor on the page.
pub data View { axes: Axes }

pub fn View.top_of(self, spot: Spot) -> Point { @axes.at(point(F64(spot.x), F64(spot.y))) }

// Of the views whose east and north go in one of these pairs of directions, those that have one of
// `tops` at each spot, and none left over. Poles in a row fit more than one.
pub fn views_fitting(tops: [Point], spots: [Spot], directions: [(Point, Point)]) -> List<View> {
  drawn = Box.around(tops)
  directions.filter_map(((east, north)) => {
    floor = Box.around(spots.map(spot => east * F64(spot.x) + north * F64(spot.y)))
    zoom = (drawn.width() + drawn.height()) / (floor.width() + floor.height())
    view = View {
      axes: Axes {
        origin: drawn.center() - floor.center() * zoom,
        x: east * zoom,
        y: north * zoom,
      },
    }

    fits = tops.size == spots.size
      and spots.all(spot => tops.any(top => is_near(top, view.top_of(spot))))
    if fits { view } else { none }
  })
}

// Drops the views that the marks don't agree with, and fails the test if that was all of them.
pub fn narrow(edit views: List<View>, what: Str, agrees: fn(View) -> Bool) {
  views.retain(agrees)
  if views.is_empty() { panic("misplaced: {what}") }
}

// The middle of each pole's plate.
pub fn plates_in(picture: Mark) -> List<Point> {
  picture.groups("pole").map(pole => pole.paths()[3].center())
}

// The key on the sheet gives the head a solid line, and the tail a dashed one.
pub fn role_of(line: Mark) -> Role {
  if line.get("stroke-dasharray") == "none" { :head } else { :tail }
}

pub data Arc { role: Role, from: Point, peak: Point, to: Point }

pub fn arcs_in(picture: Mark) -> List<Arc> {
  picture.groups("arc").map(group => {
    [line, _, arrowhead] = group.paths() else panic("an arc is drawn twice over, with an arrowhead")
    points = line.points()
    arc = Arc {
      role: role_of(line),
      from: points[0],
      peak: points[points.size / 2],
      to: line.end(),
    }

    expect is_near(arrowhead.points()[1], arc.to)
    expect arc.peak.y < arc.from.mix(arc.to, 0.5).y
    arc
  })
}

fn View.is_arc_of(self, arc: Arc, hop: Hop) -> Bool {
  arc.role == hop.role and is_near(arc.from, @top_of(hop.from)) and is_near(arc.to, @top_of(hop.to))
}

// Each hop has an arc, and each arc has a hop.
pub fn View.has_arcs(self, arcs: [Arc], hops: [Hop]) -> Bool {
  hops.all(hop => arcs.any(arc => @is_arc_of(arc, hop)))
    and arcs.all(arc => hops.any(hop => @is_arc_of(arc, hop)))
}

// The line goes from below one spot to as far below the other, and its figure is at its middle.
pub fn View.spans(self, measurement: Mark, from: Spot, to: Spot) -> Bool {
  line = measurement.paths()[0]
  drop = point(0, line.start().y - @top_of(from).y)
  drop.y > 0
    and is_near(line.start(), @top_of(from) + drop)
    and is_near(line.end(), @top_of(to) + drop)
    and (measurement.writings()[0].place() - line.center()).length() < 70
}

pub fn reads_as(measurement: Mark, from: Spot, to: Spot) -> Bool {
  measurement.writings().map(figure => figure.text())
    == ["{metres_between(from, to).to_fixed(1)} m"]
}

pub fn View.measures(self, measurement: Mark, hop: Hop) -> Bool {
  @spans(measurement, hop.from, hop.to) and reads_as(measurement, hop.from, hop.to)
}

table stance_in(move: Move?) -> Stance {
  some(:leap(_))                 => :flying
  some(:rear)                    => :rearing
  some(:step) or some(:wheel(_)) => :striding
  else                           => :poised
}

// A dancer is on the pole's plate, or else at the top of the arc, and in the move's pose.
fn View.shows_dancer(self, athlete: Mark, hop: Hop, arcs: [Arc]) -> Bool {
  is_in_place = if hop.from == hop.to {
    is_near(athlete.place(), @top_of(hop.to))
  } else {
    arcs.any(arc => @is_arc_of(arc, hop) and is_near(athlete.place(), arc.peak))
  }

  face = pose_for(hop.role, stance_in(hop.move)).face
  is_in_place and is_near(athlete.group("face").place(), athlete.axes.at(face))
}

pub fn View.shows_lion(self, lion: Mark, head: Hop, tail: Hop, arcs: [Arc]) -> Bool {
  [tail_dancer, head_dancer] = lion.groups("athlete") else return false
  hand = head_dancer.axes.at(pose_for(:head, stance_in(head.move)).arm.end)
  centimetre = lion.axes.y.length()
  @shows_dancer(head_dancer, head, arcs)
    and @shows_dancer(tail_dancer, tail, arcs)
    and (lion.group("lion-head").place() - hand).length() < 50 * centimetre
}

// Where the cross belongs. A leap of more than 6 squares is drawn as 6.
pub fn crossed_spot(from: Spot, landing: Spot) -> Spot {
  Spot {
    x: from.x + (landing.x - from.x).clamp(-6, 6),
    y: from.y + (landing.y - from.y).clamp(-6, 6),
  }
}

// A red arc leaves the dancer's pole, and ends at a red cross.
pub fn View.shows_refusal(self, refused: Mark, hop: Hop) -> Bool {
  [arc, one_arm, other_arm] = refused.paths() else return false
  cross = @top_of(crossed_spot(hop.from, hop.to))
  refused.paths().all(is_red)
    and is_near(arc.start(), @top_of(hop.from))
    and [arc.end(), one_arm.center(), other_arm.center()].all(place => is_near(place, cross))
}

// On the stage, north goes up the page, and leans to either side.
pub const oblique: List<(Point, Point)> = [
  (point(1, 0), point(0.58, -0.36)),
  (point(1, 0), point(-0.58, -0.36)),
]

// Checks the stage or its enlargement, which should have just these poles and arcs. Returns the
// views that agree with all of its poles, arcs, measurements and lions.
pub fn expect_true_scene(picture: Mark, tracks: Tracks, poles: [Spot], flown: [Hop]) -> List<View> {
  var views = views_fitting(plates_in(picture), poles, oblique)
  expect not views.is_empty()
  expect_upright_poles(picture)

  arcs = arcs_in(picture)
  narrow(edit views, "an arc", view => view.has_arcs(arcs, flown))

  leaps = head_leaps(flown)
  measurements = picture.groups("measurement")
  expect measurements.size <= tracks.score().gaps
  narrow(
    edit views,
    "a measurement",
    view => measurements.all(gap => leaps.any(leap => view.measures(gap, leap))),
  )

  lions = picture.groups("lion")
  labels = picture.writings()
  expect 1 <= lions.size <= 5 and labels.size == lions.size
  for at, beat in inked_beats(picture) {
    narrow(
      edit views,
      "the lion of beat {beat}",
      view => view.shows_lion(lions[at], tracks.hop(:head, beat), tracks.hop(:tail, beat), arcs),
    )

    horn = lions[at].group("lion-head").axes.at(point(19, -73))
    expect labels[at].place().y < horn.y and (labels[at].place() - horn).length() < 100
  }

  views
}

// Each lion is followed by its label, which is the only writing that's not in a group.
pub fn inked_beats(picture: Mark) -> List<Int> {
  picture.writings().map(label => {
    expect label.text() == "beat {label.beat()}"
    label.beat()
  })
}

// All the poles are equally tall, and the far ones are drawn first.
fn expect_upright_poles(picture: Mark) {
  plates = plates_in(picture)
  bases = picture.paths().map(base => base.center())
  height = point(0, bases[0].y - plates[0].y)
  expect height.y > 0 and bases.size == plates.size
  expect plates.map(plate => plate.y).is_sorted()
  for at, pole in picture.groups("pole") {
    shaft = pole.paths()[0].points()
    expect is_near(bases[at], plates[at] + height)
    expect is_near(shaft[1].mix(shaft[2], 0.5), plates[at])
    expect is_near(shaft[0].mix(shaft[3], 0.5), bases[at])
  }
}
