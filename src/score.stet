// The tally: leaps against poles.
import ./dance { Beat, Dance }
import ./floor { Spot }

// The lion's leap counts once, though both dancers perform it. `gaps` is how many different pairs
// of poles the head leapt between, since leaping the same gap again is no more daring. `metres` is
// the length of all the leaps together.
pub data Score { leaps: Int, gaps: Int, metres: F64, poles: Int }

// Two poles, in an order that doesn't depend on which was landed on first.
pub fn gap_between(a: Spot, b: Spot) -> (Spot, Spot) {
  if (a.x, a.y) <= (b.x, b.y) { (a, b) } else { (b, a) }
}

pub fn tally(dance: Dance) -> Score {
  claim result.leaps == dance.beats.count(beat => beat.head_move is some(:leap(_)))
  claim result.poles == dance.poles.size

  var gaps = Set<(Spot, Spot)>(), metres = 0.0
  for at in 1..dance.beats.size {
    if not is_leap(dance.beats[at]) { continue }
    from = dance.beats[at - 1].head.spot
    to = dance.beats[at].head.spot
    gaps.add(gap_between(from, to))
    metres += from.metres_to(to)
  }

  Score { leaps: dance.beats.count(is_leap), gaps: gaps.size, metres, poles: dance.poles.size }
}

fn is_leap(beat: Beat) -> Bool { beat.head_move is some(:leap(_)) }

pub fn Score.daring(self) -> Text {
  gaps = @gaps.with_noun("gap", "different gaps")
  "{@leaps.with_noun("leap", "leaps")} over {gaps}, {@metres.to_fixed(1)} m in all"
}

pub fn Score.summary(self) -> Text {
  daring = if @leaps == 0 { "no leaps" } else { @daring() }
  "{daring}, on {@poles.with_commas()} poles"
}
