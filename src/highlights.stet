// Chooses which instants the sheet shows.
//
// The stage has one view, which doesn't suit every beat. There the head's `move_boldness` decides
// the star, which is always inked, and `appeal` decides the other lions. Each close-up has a view
// of its own, so `beat_boldness` alone decides those. The enlargement's beats are found in
// stretch.stet.
import ./boldness { beat_boldness, is_feat, move_boldness }
import ./flights { Camera }
import ./instants { Instant }

const most_lions = 5

// An instant as it's seen in one view. `clarity` is how well that parts the two dancers, from 0 to
// 1. `appeal` is the beat's boldness, marked down where it's poorly seen.
pub data Shot { instant: read Instant, view: Camera, clarity: F64, appeal: F64 }

pub fn shots_of(instants: [Instant], view: Camera) -> List<Shot> {
  var shots = List<Shot>()
  for instant in instants {
    figure = instant.figure(view)
    clarity = min((figure.head.x - figure.tail.x).abs() / view.scale, 1)

    // A flight that goes north or south is seen end on.
    foreshortening = if instant.head.from.y == instant.head.to.y { 1.0 } else { 0.8 }
    appeal = F64(beat_boldness(instant) + 1) * clarity.powi(3) * foreshortening
    shots.push(Shot { instant, view, clarity, appeal })
  }

  shots
}

// The head's boldest feat, however poorly that's seen, and of equals the clearest. Without a feat,
// it's the most appealing shot. A tie goes to the first.
pub fn star_of(shots: [Shot]) -> Shot {
  feats = shots.filter(shot => is_feat(shot.instant.head.move))
  boldest_feat = feats.max_by(shot => {
    (move_boldness(shot.instant.head.move), shot.clarity.round_to(2), shot.appeal)
  })

  boldest_feat else shots.max_by(shot => shot.appeal) else panic("a dance has an instant")
}

// The star, and then the most appealing instants whose lions stay `spacing` apart in the view.
pub fn pick_for_stage(instants: [Instant], view: Camera, spacing: F64) -> List<Instant> {
  // Of equals, the farthest hides the fewest poles.
  var ranked = shots_of(instants, view)
  ranked.sort_by(shot => (-shot.appeal, -shot.instant.head.to.y))
  appealing = ranked[..ranked.partition_point(shot => shot.appeal >= ranked[0].appeal / 3)]

  // Each move of the head's gets its chance before any is shown twice.
  var picked: List<Instant> = [star_of(ranked).instant]
  for shot in appealing {
    if not has_head_move(picked, shot.instant) and has_room(picked, shot, spacing) {
      picked.push(shot.instant)
    }
  }

  for shot in appealing {
    if has_room(picked, shot, spacing) { picked.push(shot.instant) }
  }

  picked
}

fn has_room(picked: [Instant], shot: Shot, spacing: F64) -> Bool {
  if picked.size == most_lions { return false }
  room = shot.instant.figure(shot.view).rough_bounds().grown(spacing)
  not picked.any(other => other.figure(shot.view).rough_bounds().overlaps(room))
}

// The boldest beats, in the order of the dance.
pub fn pick_for_close_ups(instants: [Instant], count: Size) -> List<Instant> {
  ranked = instants.sorted_by(instant => -beat_boldness(instant))

  // A turn looks like standing still, so it's shown only if there's nothing else.
  lively = ranked.partition_point(instant => beat_boldness(instant) > 0)
  worth_showing = if lively > 0 { ranked[..lively] } else { ranked[..] }

  // Each feat of the head's is shown once, before any other pair of moves is.
  var picked = List<Instant>()
  for instant in worth_showing {
    if picked.size < count and is_feat(instant.head.move) and not has_head_move(picked, instant) {
      picked.push(instant)
    }
  }

  for instant in worth_showing {
    if picked.size < count and not has_both_moves(picked, instant) { picked.push(instant) }
  }

  picked.sorted_by(instant => instant.beat)
}

fn has_head_move(picked: [Instant], instant: Instant) -> Bool {
  picked.any(other => other.head.move == instant.head.move)
}

fn has_both_moves(picked: [Instant], instant: Instant) -> Bool {
  picked.any(other => other.head.move == instant.head.move and other.tail.move == instant.tail.move)
}
