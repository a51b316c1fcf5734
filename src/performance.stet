// Dances a routine to its end, or up to its first impossible move.
import ./dance { Dance, Refusal, costume_squares, is_possible, refusal_of }
import ./floor { metres_per_square }
import ./moves { Move }
import ./routine { Routine }
import ./score { Score, is_score_of, tally }

// The impossible move, the beat that it would have taken, and the position of its cue.
pub data Mishap { refusal: Refusal, move: Move, beat: Size, cue: Size }

// Only `perform` makes one, so its claims hold for every performance that's drawn.
pub type Performance {
  pub readonly routine: Routine,
  pub readonly dance: Dance,
  pub readonly score: Score,
  pub readonly mishap: Mishap?,
}

pub fn perform(take routine: Routine) -> Performance {
  spec moves = (old routine).written_out()
  spec beats = result.dance.beats
  spec danced = if result.mishap is some(stop) { stop.beat - 1 } else { moves.size }
  claim result.routine == old routine
  claim is_score_of(result.score, result.dance)

  // The head dances the routine's moves in order, and then the tail needs one beat more.
  claim 0 <= danced <= moves.size and beats.size == if danced == 0 { 1 } else { danced + 2 }
  claim every at in 0..danced { beats[at + 1].head_move == moves[at].0 }

  // The tail is never left a move behind.
  claim result.dance.last_beat().head_move is none

  // There's a mishap exactly when a move is impossible, and it names the first such move.
  claim every at in 0..danced { is_possible(beats[at].head, moves[at].0) }
  claim if result.mishap is some(stop) {
    danced < moves.size
      and stop.move == moves[danced].0
      and stop.cue == moves[danced].1
      and not is_possible(beats[danced].head, stop.move)
      and refusal_of(beats[danced], stop.move) == stop.refusal
  }

  // The sheet draws a refused move from the last pose, so that has to agree with the note.
  claim if result.mishap is some(stop) {
    stop.refusal.landing == result.dance.last_beat().head.after(stop.move, :head).spot
      and stop.refusal.tail == result.dance.last_beat().tail.spot
  }

  var dance = Dance.new(), mishap: Mishap? = none
  for (move, cue) in routine.play() {
    invariant mishap is none
    invariant dance.beats.size - 1 <= moves.size
      and _rest.remaining() == moves[dance.beats.size - 1..]
    invariant every at in 0..dance.beats.size - 1 {
      dance.beats[at + 1].head_move == moves[at].0
        and is_possible(dance.beats[at].head, moves[at].0)
    }

    if dance.perform(move) is some(refusal) {
      mishap = Mishap { refusal, move, beat: dance.beats.size, cue }
      break
    }
  }

  // Saying this first makes the proof much quicker.
  prove (dance.last_beat().head_move is none) == (dance.beats.size == 1)
  dance.finish()
  Performance { routine, score: tally(dance), dance, mishap }
}

pub fn Mishap.explanation(self) -> Text {
  reason = match @refusal.fault {
    :shared_pole => "would land the head on the pole where the tail stands. One pole, one dancer."
    :inside_out => "would carry the head back over the tail, and turn the costume inside out."
    :overstretched => {
      apart = @refusal.landing.metres_to(@refusal.tail).to_fixed(1)
      allowed = (F64(costume_squares) * metres_per_square).to_fixed(1)
      "would put the dancers {apart} m apart, and the costume allows {allowed} m."
    }
  }

  "Beat {@beat}: {@move.words()} {reason}"
}
