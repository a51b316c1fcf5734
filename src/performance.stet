// Dances a routine to its end, or up to its first impossible move, unless that takes too many
// moves.
import ./dance { Dance, PoleLimit, Refusal, costume_squares, is_possible, max_moves, refusal_of }
import ./floor { Spot, metres_per_square }
import ./moves { Move }
import ./rehearsal {
  bearing_after, can_dance, is_as_rehearsed, next_move_is_as_rehearsed, poles_for,
}
import ./routine { Routine }
import ./score { Score, is_score_of, tally }

// The impossible move, the beat that it would have taken, and the position of its cue.
pub data Mishap { refusal: Refusal, move: Move, beat: Size, cue: Size }

// Only `perform` makes one, so its claims hold for every performance that's drawn.
pub type Performance {
  pub readonly routine: Routine,
  pub readonly dance: Dance,
  pub readonly score: Score,
  pub readonly mishap: Mishap?,
}

// The routine has another move after the most that a dance may have.
pub data TooLong {}

pub fn perform(take routine: Routine, pole_limit: PoleLimit? = none) -> Performance {
  spec moves = (old routine).written_out()

  // A routine is too long exactly when its first 10,000 moves are possible and it has another.
  claim fails
    == (moves.size > 10_000 and every at in 0..10_000 { can_dance(moves, at, pole_limit) })

  spec beats = result.dance.beats
  spec danced = if result.mishap is some(stop) { stop.beat - 1 } else { moves.size }
  claim if succeeds {
    result.routine == old routine and is_score_of(result.score, result.dance)
  }

  claim if succeeds { beats[0] == Dance.new().beats[0] }

  // The head dances the routine's moves in order, and then the tail needs one beat more.
  claim if succeeds {
    0 <= danced <= moves.size and beats.size == if danced == 0 { 1 } else { danced + 2 }
  }

  claim if succeeds {
    every at in 0..danced { beats[at + 1].head_move == moves[at].0 }
  }

  // The tail is never left a move behind.
  claim if succeeds { result.dance.last_beat().head_move is none }

  // No more poles stand than were given, and they're just those that the danced moves need.
  claim if succeeds and pole_limit is some(limit) { result.dance.poles.size <= limit }
  claim if succeeds { result.dance.poles.size == poles_for(moves, danced) }

  // There's a mishap exactly when a move is impossible, and it names the first such move.
  claim if succeeds {
    every at in 0..danced {
      is_possible(beats[at].head, moves[at].0) and can_dance(moves, at, pole_limit)
    }
  }

  claim if succeeds and result.mishap is some(stop) {
    danced < moves.size
      and stop.move == moves[danced].0
      and stop.cue == moves[danced].1
      and not can_dance(moves, danced, pole_limit)
  }

  // The poles are blamed only if nothing else is wrong with the move.
  claim if succeeds and result.mishap is some(stop) {
    if stop.refusal.fault is :out_of_poles(limit) {
      pole_limit == limit
        and poles_for(moves, danced + 1) > limit
        and is_possible(bearing_after(moves, danced), stop.move)
    } else {
      not is_possible(beats[danced].head, stop.move)
        and refusal_of(beats[danced], stop.move) == stop.refusal
    }
  }

  // The sheet draws a refused move from the last pose, so that has to agree with the note.
  claim if succeeds and result.mishap is some(stop) {
    stop.refusal.landing == result.dance.last_beat().head.after(stop.move, :head).spot
      and stop.refusal.tail == result.dance.last_beat().tail.spot
  }

  var dance = Dance.new(pole_limit), mishap: Mishap? = none
  for (move, cue) in routine.play() {
    invariant dance.beats.size - 1 <= moves.size
      and _rest.remaining() == moves[dance.beats.size - 1..]
    invariant every at in 0..dance.beats.size - 1 {
      dance.beats[at + 1].head_move == moves[at].0
        and is_possible(dance.beats[at].head, moves[at].0)
        and can_dance(moves, at, pole_limit)
    }

    invariant dance.beats[0] == Dance.new().beats[0]
    invariant dance.pole_limit == pole_limit and is_as_rehearsed(dance, moves)

    // Beat 0 is the opening pose, so this move's number is the count of the beats so far.
    if dance.beats.size > max_moves { fail TooLong {} }
    proof next_move_is_as_rehearsed(dance, moves, move)
    if dance.perform(move) is some(refusal) {
      mishap = Mishap { refusal, move, beat: dance.beats.size, cue }
      break
    }
  }

  // Saying this first makes the proof much quicker.
  prove (dance.last_beat().head_move is none) == (dance.beats.size == 1)
  dance.finish()
  Performance { routine, score: tally(dance), dance, mishap }
}

pub fn Mishap.explanation(self) -> Text {
  reason = match @refusal.fault {
    :shared_pole => "would land the head on the pole where the tail stands. One pole, one dancer."
    :inside_out => "would carry the head back over the tail, and turn the costume inside out."
    :overstretched => {
      apart = @refusal.landing.metres_to(@refusal.tail).to_fixed(1)
      allowed = (F64(costume_squares) * metres_per_square).to_fixed(1)
      "would put the dancers {apart} m apart, and the costume allows {allowed} m."
    }
    :out_of_poles(limit) => "would need more than {limit.with_commas()} poles."
  }

  "Beat {@beat}: {@move.words()} {reason}"
}
