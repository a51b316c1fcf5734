// The middle of each beat, which is when the lion is drawn.
import ./athlete { stance_for }
import ./dance { Beat, Dance }
import ./flights { Camera, Flight, flight_on }
import ./lion { Figure }

pub data Instant { beat: Int, head: Flight, tail: Flight }

pub fn instant_on(dance: Dance, beat: Int) -> Instant {
  Instant { beat, head: flight_on(dance, beat, :head), tail: flight_on(dance, beat, :tail) }
}

// Both dancers stay on the poles where the dance ended.
pub fn holding_still(dance: Dance, beat: Int) -> Instant {
  Beat { head, tail, .. } = dance.last_beat()
  Instant {
    beat,
    head: Flight { role: :head, move: none, from: head.spot, to: head.spot },
    tail: Flight { role: :tail, move: none, from: tail.spot, to: tail.spot },
  }
}

// A beat that repeats an earlier one on the same poles is left out. So is the opening pose, unless
// no move is danced.
pub fn distinct_instants(dance: Dance) -> List<Instant> {
  var first = Map<(Flight, Flight), Instant>()
  for beat in min(1, dance.beats.size - 1)..dance.beats.size {
    instant = instant_on(dance, beat)
    _ = first.get_or_insert((instant.head, instant.tail), instant)
  }

  first.values()
}

// The figures are drawn a little small, so that they hide less of the poles.
const figure_scale = 0.85

pub fn Instant.figure(self, camera: Camera) -> Figure {
  Figure {
    head: camera.along(@head, 0.5),
    tail: camera.along(@tail, 0.5),
    head_stance: stance_for(@head.move),
    tail_stance: stance_for(@tail.move),
    scale: camera.scale * figure_scale,
  }
}
