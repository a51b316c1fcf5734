// The tally: leaps against poles.
import ./dance { Beat, Dance }
import ./floor { Spot, metres_per_square }

// The lion's leap counts once, though both dancers perform it. `gaps` is how many different pairs
// of poles the head leapt between, since leaping the same gap again is no more daring. `squares` is
// the length of all the leaps together.
pub data Score { leaps: Int, gaps: Int, squares: Int, poles: Int }

// Two poles, in an order that doesn't depend on which was landed on first.
pub fn gap_between(a: Spot, b: Spot) -> (Spot, Spot) {
  if (a.x, a.y) <= (b.x, b.y) { (a, b) } else { (b, a) }
}

pub spec fn is_score_of(score: Score, dance: Dance) -> Bool {
  score.leaps == dance.beats.count(beat => beat.head_move is some(:leap(_)))
    and score.gaps == range_list(1, dance.beats.size).count(at => is_new_gap(dance.beats, at))
    and score.squares == dance.beats.sum(beat => squares_leapt(beat))
    and score.poles == dance.poles.size
}

spec fn squares_leapt(beat: Beat) -> Int {
  if beat.head_move is some(:leap(squares)) { squares } else { 0 }
}

// The head leaps on this beat, between two poles that it has never leapt between, either way.
spec fn is_new_gap(beats: [Beat], at: Int) -> Bool {
  1 <= at < beats.size and beats[at].head_move is some(:leap(_)) and not any earlier in 1..at {
    leaps_between(beats, earlier, beats[at - 1].head.spot, beats[at].head.spot)
  }
}

spec fn leaps_between(beats: [Beat], at: Int, a: Spot, b: Spot) -> Bool {
  1 <= at < beats.size
    and beats[at].head_move is some(:leap(_))
    and ((beats[at - 1].head.spot == a and beats[at].head.spot == b)
      or (beats[at - 1].head.spot == b and beats[at].head.spot == a))
}

pub fn tally(dance: Dance) -> Score {
  claim is_score_of(result, dance)

  var gaps = Set<(Spot, Spot)>(), squares = 0
  for at in 1..dance.beats.size {
    invariant squares == dance.beats[..at].sum(beat => squares_leapt(beat))
    invariant gaps.size == range_list(1, at).count(earlier => is_new_gap(dance.beats, earlier))
    invariant every earlier in 1..at {
      if dance.beats[earlier].head_move is some(:leap(_)) {
        gaps.has(gap_between(dance.beats[earlier - 1].head.spot, dance.beats[earlier].head.spot))
      }
    }

    invariant every gap in gaps {
      any earlier in 1..at { leaps_between(dance.beats, earlier, gap.0, gap.1) }
    }

    some(:leap(length)) = dance.beats[at].head_move else continue
    gaps.add(gap_between(dance.beats[at - 1].head.spot, dance.beats[at].head.spot))
    squares += length
  }

  Score { leaps: dance.beats.count(is_leap), gaps: gaps.size, squares, poles: dance.poles.size }
}

fn is_leap(beat: Beat) -> Bool { beat.head_move is some(:leap(_)) }

pub fn Score.length(self) -> Text { "{(F64(@squares) * metres_per_square).to_fixed(1)} m" }

pub fn Score.daring(self) -> Text {
  gaps = @gaps.with_noun("gap", "different gaps")
  "{@leaps.with_noun("leap", "leaps")} over {gaps}, {@length()} in all"
}

pub fn Score.summary(self) -> Text {
  daring = if @leaps == 0 { "no leaps" } else { @daring() }
  "{daring}, on {@poles.with_commas()} poles"
}
