// Dances a routine to its end, or up to its first impossible move, unless that takes too many
// moves.
import ./dance { Dance, PoleLimit, Refusal, costume_squares, is_possible, max_moves, refusal_of }
import ./floor { Spot, metres_per_square, turned }
import ./moves { Dancer, Move }
import ./routine { Routine }
import ./score { Score, is_score_of, tally }

// The impossible move, the beat that it would have taken, and the position of its cue.
pub data Mishap { refusal: Refusal, move: Move, beat: Size, cue: Size }

// Only `perform` makes one, so its claims hold for every performance that's drawn.
pub type Performance {
  pub readonly routine: Routine,
  pub readonly dance: Dance,
  pub readonly score: Score,
  pub readonly mishap: Mishap?,
}

// The routine has another move after the most that a dance may have.
pub data TooLong {}

// How the head would be turned after the first `count` moves. Its place doesn't affect what's
// possible, and so is left out.
spec fn bearing_after(moves: [(Move, Int)], count: Int) -> Dancer {
  decreases count

  if not 0 < count <= moves.size {
    return Dancer { spot: Spot { x: 0, y: 0 }, facing: :east, spine: :east }
  }

  before = bearing_after(moves, count - 1)
  match moves[count - 1].0 {
    :turn(side) => Dancer { ..before, facing: turned(before.facing, side) }
    :wheel(side) => Dancer {
      ..before,
      facing: turned(before.facing, side),
      spine: turned(before.spine, side),
    }
    :step | :leap(_) | :rear => before
  }
}

pub fn perform(take routine: Routine, pole_limit: PoleLimit? = none) -> Performance {
  spec moves = (old routine).written_out()

  // A routine is too long exactly when its first 10,000 moves are possible and it has another.
  claim fails
    == (moves.size > 10_000
      and every at in 0..10_000 { is_possible(bearing_after(moves, at), moves[at].0) })

  spec beats = result.dance.beats
  spec danced = if result.mishap is some(stop) { stop.beat - 1 } else { moves.size }
  claim if succeeds {
    result.routine == old routine and is_score_of(result.score, result.dance)
  }

  // The head dances the routine's moves in order, and then the tail needs one beat more.
  claim if succeeds {
    0 <= danced <= moves.size and beats.size == if danced == 0 { 1 } else { danced + 2 }
  }

  claim if succeeds {
    every at in 0..danced { beats[at + 1].head_move == moves[at].0 }
  }

  // The tail is never left a move behind.
  claim if succeeds { result.dance.last_beat().head_move is none }

  // There's a mishap exactly when a move is impossible, and it names the first such move.
  claim if succeeds {
    every at in 0..danced { is_possible(beats[at].head, moves[at].0) }
  }

  claim if succeeds and result.mishap is some(stop) {
    danced < moves.size
      and stop.move == moves[danced].0
      and stop.cue == moves[danced].1
      and not is_possible(beats[danced].head, stop.move)
      and refusal_of(beats[danced], stop.move) == stop.refusal
  }

  // The sheet draws a refused move from the last pose, so that has to agree with the note.
  claim if succeeds and result.mishap is some(stop) {
    stop.refusal.landing == result.dance.last_beat().head.after(stop.move, :head).spot
      and stop.refusal.tail == result.dance.last_beat().tail.spot
  }

  var dance = Dance.new(pole_limit), mishap: Mishap? = none
  for (move, cue) in routine.play() {
    invariant dance.beats.size - 1 <= moves.size
      and _rest.remaining() == moves[dance.beats.size - 1..]
    invariant every at in 0..dance.beats.size - 1 {
      dance.beats[at + 1].head_move == moves[at].0
        and is_possible(dance.beats[at].head, moves[at].0)
        and is_possible(bearing_after(moves, at), moves[at].0)
    }

    invariant dance.last_beat().head.facing == bearing_after(moves, dance.beats.size - 1).facing
    invariant dance.last_beat().head.spine == bearing_after(moves, dance.beats.size - 1).spine

    // Beat 0 is the opening pose, so this move's number is the count of the beats so far.
    if dance.beats.size > max_moves { fail TooLong {} }
    if dance.perform(move) is some(refusal) {
      mishap = Mishap { refusal, move, beat: dance.beats.size, cue }
      break
    }
  }

  // Saying this first makes the proof much quicker.
  prove (dance.last_beat().head_move is none) == (dance.beats.size == 1)
  dance.finish()
  Performance { routine, score: tally(dance), dance, mishap }
}

pub fn Mishap.explanation(self) -> Text {
  reason = match @refusal.fault {
    :shared_pole => "would land the head on the pole where the tail stands. One pole, one dancer."
    :inside_out => "would carry the head back over the tail, and turn the costume inside out."
    :overstretched => {
      apart = @refusal.landing.metres_to(@refusal.tail).to_fixed(1)
      allowed = (F64(costume_squares) * metres_per_square).to_fixed(1)
      "would put the dancers {apart} m apart, and the costume allows {allowed} m."
    }
    :out_of_poles(limit) => "would need more than {limit.with_commas()} poles."
  }

  "Beat {@beat}: {@move.words()} {reason}"
}
