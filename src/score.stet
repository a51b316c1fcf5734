// The tally: leaps against poles.
import ./dance { Beat, Dance }
import ./floor { Spot }

// The lion's leap counts once, though both dancers perform it. `gaps` is how many different pairs
// of poles the head leapt between, since leaping the same gap again is no more daring.
pub data Score { leaps: Int, gaps: Int, poles: Int }

// Two poles, in an order that doesn't depend on which was landed on first.
pub fn gap_between(a: Spot, b: Spot) -> (Spot, Spot) {
  if (a.x, a.y) <= (b.x, b.y) { (a, b) } else { (b, a) }
}

pub fn tally(dance: Dance) -> Score {
  claim result.leaps == dance.beats.count(beat => beat.head_move is some(:leap(_)))
  claim result.poles == dance.poles.size

  var gaps = Set<(Spot, Spot)>()
  for at in 1..dance.beats.size {
    beat = dance.beats[at]
    if is_leap(beat) {
      gaps.add(gap_between(dance.beats[at - 1].head.spot, beat.head.spot))
    }
  }

  Score { leaps: dance.beats.count(is_leap), gaps: gaps.size, poles: dance.poles.size }
}

fn is_leap(beat: Beat) -> Bool { beat.head_move is some(:leap(_)) }

pub fn Score.daring(self) -> Text {
  "{@leaps.with_noun("leap", "leaps")} over {@gaps.with_noun("gap", "different gaps")}"
}

pub fn Score.summary(self) -> Text {
  if @leaps == 0 { "no leaps, on {@poles} poles" } else { "{@daring()}, on {@poles} poles" }
}
