// The middle of each beat, and which of them are bold enough to ink.
import ./athlete { stance_for }
import ./boldness { beat_boldness, is_feat, move_boldness }
import ./dance { Dance }
import ./flights { Camera, Flight, flight_on }
import ./lion { Figure }

pub data Instant { beat: Int, head: Flight, tail: Flight }

pub fn instant_on(dance: Dance, beat: Int) -> Instant {
  Instant { beat, head: flight_on(dance, beat, :head), tail: flight_on(dance, beat, :tail) }
}

// A beat that repeats an earlier one on the same poles is left out. So is the opening pose, unless
// no move is danced.
pub fn distinct_instants(dance: Dance) -> List<Instant> {
  var first = Map<(Flight, Flight), Instant>()
  for beat in min(1, dance.beats.size - 1)..dance.beats.size {
    instant = instant_on(dance, beat)
    _ = first.get_or_insert((instant.head, instant.tail), instant)
  }

  first.values()
}

// The figures are drawn a little small, so that they hide less of the poles.
const figure_scale = 0.85

pub fn Instant.figure(self, camera: Camera) -> Figure {
  Figure {
    head: camera.along(@head, 0.5),
    tail: camera.along(@tail, 0.5),
    head_stance: stance_for(@head.move),
    tail_stance: stance_for(@tail.move),
    scale: camera.scale * figure_scale,
  }
}

// How well the camera parts the two dancers, from 0 to 1.
fn Instant.clarity(self, camera: Camera) -> F64 {
  figure = @figure(camera)
  min((figure.head.x - figure.tail.x).abs() / camera.scale, 1)
}

// Boldness counts for less where the camera sees one dancer in front of the other, or sees
// a flight end on.
fn Instant.appeal(self, camera: Camera) -> F64 {
  foreshortening = if @head.from.y == @head.to.y { 1.0 } else { 0.8 }
  F64(beat_boldness(self) + 1) * @clarity(camera).powi(3) * foreshortening
}

// The stage always inks the instant that's highest in this. It's the head's boldest leap or rear,
// however poorly that's seen, and of equals the clearest. Without any, it's the most appealing.
pub fn Instant.priority(self, camera: Camera) -> (Int, F64, F64) {
  if not is_feat(@head.move) { return (0, 0, @appeal(camera)) }
  (move_boldness(@head.move), @clarity(camera).round_to(2), @appeal(camera))
}

const most_lions = 5

// The instant with the highest priority, and then the most appealing ones whose lions stay
// `spacing` apart on the page. Each move of the head's gets its chance before any is shown twice.
// Of equals, the farthest hides the fewest poles.
pub fn boldest_apart(instants: [Instant], camera: Camera, spacing: F64) -> List<Instant> {
  ranked = instants.sorted_by(instant => (-instant.appeal(camera), -instant.head.to.y))
  boldest = ranked.max_by(instant => instant.priority(camera)) else return []
  var chosen: List<Instant> = [boldest]
  for may_repeat in [false, true] {
    for instant in ranked {
      if chosen.size == most_lions or instant.appeal(camera) < ranked[0].appeal(camera) / 3 {
        break
      }

      if not may_repeat and chosen.any(other => other.head.move == instant.head.move) { continue }

      room = instant.figure(camera).rough_bounds().grown(spacing)
      is_crowded = chosen.any(other => other.figure(camera).rough_bounds().overlaps(room))
      if not is_crowded { chosen.push(instant) }
    }
  }

  chosen
}
