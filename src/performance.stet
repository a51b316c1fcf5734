// Dances a routine to its end, or up to its first impossible move.
import ./dance { Dance, Refusal, costume_squares }
import ./floor { metres_per_square }
import ./moves { Move }
import ./routine { Routine }
import ./score { Score, tally }

// The impossible move, the beat that it would have taken, and the position of its cue.
pub data Mishap { refusal: Refusal, move: Move, beat: Size, cue: Size }

pub data Performance { routine: Routine, dance: Dance, score: Score, mishap: Mishap? }

pub fn perform(take routine: Routine) -> Performance {
  // The tail is never left a move behind.
  claim result.dance.last_beat().head_move is none

  var dance = Dance.new(), mishap: Mishap? = none
  for (move, cue) in routine.play() {
    if dance.perform(move) is some(refusal) {
      mishap = Mishap { refusal, move, beat: dance.beats.size, cue }
      break
    }
  }

  dance.finish()
  Performance { routine, score: tally(dance), dance, mishap }
}

pub fn Mishap.explanation(self) -> Text {
  reason = match @refusal.fault {
    :shared_pole => "would land the head on the pole where the tail stands. One pole, one dancer."
    :inside_out => "would carry the head back over the tail, and turn the costume inside out."
    :overstretched => {
      apart = @refusal.landing.metres_to(@refusal.tail).to_fixed(1)
      allowed = (F64(costume_squares) * metres_per_square).to_fixed(1)
      "would put the dancers {apart} m apart, and the costume allows {allowed} m."
    }
  }

  "Beat {@beat}: {@move.words()} {reason}"
}
