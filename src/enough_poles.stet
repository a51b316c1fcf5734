// The proof that a routine that fits on its poles is danced as if there were no limit.
import ./dance { Dance, PoleLimit }
import ./moves { Move }
import ./performance { perform }
import ./rehearsal { can_dance, poles_for }
import ./routine { Routine }

pub fn enough_poles_change_nothing(routine: Routine, limit: PoleLimit) -> Bool {
  claim result

  free = perform(routine) catch _ { return true }
  if free.score.poles > limit { return true }

  spec moves = routine.written_out()
  spec danced = if free.mishap is some(stop) { stop.beat - 1 } else { moves.size }
  proof poles_only_rise(moves, danced)

  // A routine of too many moves is still stopped in time.
  prove if moves.size > 10_000 { danced < 10_000 and not can_dance(moves, danced, limit) }
  limited = perform(routine, limit) catch _ { return false }

  prove limited.dance.beats.size == free.dance.beats.size
  proof same_moves_give_same_beats(free.dance, limited.dance, free.dance.beats.size)
  limited.dance.beats == free.dance.beats
    and limited.score == free.score
    and limited.mishap == free.mishap
}

proof fn poles_only_rise(moves: [(Move, Int)], count: Int) {
  claim every earlier in 0..=count { poles_for(moves, earlier) <= poles_for(moves, count) }

  if count > 0 { poles_only_rise(moves, count - 1) }
}

proof fn same_moves_give_same_beats(a: Dance, b: Dance, count: Int) {
  require 1 <= count <= a.beats.size and count <= b.beats.size and a.beats[0] == b.beats[0]
  require every at in 0..count - 1 { a.beats[at + 1].head_move == b.beats[at + 1].head_move }
  claim every at in 0..count { a.beats[at] == b.beats[at] }

  if count > 1 { same_moves_give_same_beats(a, b, count - 1) }
}
