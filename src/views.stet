// Chooses where the stage and each close-up are seen from.
import ./athlete { Stance }
import ./dance { Dance }
import ./flights { Camera }
import ./floor { Heading, Side, Spot, turned }
import ./highlights { shots_of, star_of }
import ./instants { Instant, holding_still }
import ./moves { Dancer }
import ./performance { Mishap }
import ./refused { refused_flight }

// Stands on whichever side has the better star, or else on the right.
pub fn stage_view(instants: [Instant]) -> Camera {
  stars = [Side.right, :left].map(side => star_of(shots_of(instants, Camera.oblique(side))))
  star_of(stars).view
}

// A leap's close-up has the leap go across the page, and any other has the lion lie across it.
pub fn beat_view(dance: Dance, instant: Instant) -> Camera {
  head = dance.beats[instant.beat].head
  clear_view(instant, if instant.head.is_leap() { head.facing } else { head.spine })
}

// A leap that's too far goes across the page too, since it's measured. For any other refused
// move, it's the cross that has to be seen.
pub fn stop_view(dance: Dance, mishap: Mishap) -> Camera {
  head = dance.last_beat().head
  if mishap.refusal.fault is :overstretched {
    clear_view(holding_still(dance, mishap.beat), head.facing)
  } else {
    view_of_cross(head, refused_flight(dance, mishap).to)
  }
}

// How far apart the dancers have to be across the page, in metres, for the tail's face to be seen.
table least_lead(head: Stance, tail: Stance) -> F64 {
  :flying | _       => 1.5  // the head's leg trails behind him
  :poised | :poised => 0.7
  else              => 0.95
}

// With this lead or less, in metres, one dancer is as good as behind the other. The floor would
// have to be spread three to six times or more to part them, so it's better to look from another
// side.
const least_lead_to_spread = 0.25

// Sees `across` go from left to right, unless that puts one dancer behind the other. If they'd
// still be in a heap, as they are halfway round a wheel, the floor is spread out beneath them.
pub fn clear_view(instant: Instant, across: Heading) -> Camera {
  usual = widest_view(instant, [across])
  view = if lead_in(usual, instant) > least_lead_to_spread {
    usual
  } else {
    widest_view(instant, Heading.all)
  }

  figure = instant.figure(view)
  view.spread(max(least_lead(figure.head_stance, figure.tail_stance) / lead_in(view, instant), 1))
}

// The side view that puts the head farthest to the right of the tail.
fn widest_view(instant: Instant, headings: [Heading]) -> Camera {
  views =
    headings.flat_map(across => [Camera.side_on(across, :right), Camera.side_on(across, :left)])
  views.max_by(view => lead_in(view, instant)) else panic("there's a heading")
}

fn lead_in(view: Camera, instant: Instant) -> F64 {
  figure = instant.figure(view)
  figure.head.x - figure.tail.x
}

pub const spread_for_cross = 1.35

// A cross beside the lion is seen from its own side, and the floor is spread until the cross is
// below the dancers' feet. From the other side, it would be behind their legs.
fn view_of_cross(head: Dancer, cross: Spot) -> Camera {
  left = turned(head.spine, :left)
  squares_left = (cross.x - head.spot.x) * left.dx + (cross.y - head.spot.y) * left.dy
  view = if squares_left > 0 {
    Camera.side_on(turned(left, :left), :left)
  } else {
    Camera.side_on(head.spine, :right)
  }

  if squares_left == 0 { view } else { view.spread(spread_for_cross) }
}
