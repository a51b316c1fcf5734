// Ranks the answers to a challenge. The same daring on the fewest poles wins.
import ./score { Score }

// A routine has a score here only if it was danced to its end. Otherwise it has its message.
pub type Outcome = finished(Score) | stopped(Text)

pub data Entry { name: Text, outcome: Outcome }

pub data Placing { place: Int, poles: Int, has_won: Bool }

// `position` is 0 for the challenge, and counts the answers from 1. One that's out has no placing.
pub data Standing { position: Size, placing: Placing? }

// Only `judge` makes one. The entries are in the order given, with the challenge first.
pub type Contest {
  pub readonly to_beat: Score,
  pub readonly entries: List<Entry>,
  pub readonly standings: List<Standing>,
}

spec fn is_placed(entry: Entry, to_beat: Score) -> Bool {
  entry.outcome is :finished(score)
    and score.leaps == to_beat.leaps
    and score.gaps == to_beat.gaps
    and score.squares == to_beat.squares
}

spec fn is_placed_under(entry: Entry, to_beat: Score, poles: Int) -> Bool {
  is_placed(entry, to_beat) and entry.outcome is :finished(score) and score.poles < poles
}

spec fn is_fair(placing: Placing?, entry: Entry, entries: [Entry], to_beat: Score) -> Bool {
  some(given) = placing else return not is_placed(entry, to_beat)
  is_placed(entry, to_beat)
    and entry.outcome is :finished(score)
    and given.poles == score.poles
    and given.place == 1 + entries.count(other => is_placed_under(other, to_beat, score.poles))
    and given.has_won
      == (score.poles < to_beat.poles
        and every other in entries { not is_placed_under(other, to_beat, score.poles) })
}

// An entry has only one fair placing, whatever order the entries come in.
pub proof fn order_changes_no_placing(
  entry: Entry,
  to_beat: Score,
  given: [Entry],
  shuffled: [Entry],
  first: Placing?,
  second: Placing?,
) {
  require is_permutation(given, shuffled)
  require is_fair(first, entry, given, to_beat), is_fair(second, entry, shuffled, to_beat)
  claim first == second
}

// The poles that an entry is ranked by, or none if it's out.
fn ranked_poles(entry: Entry, to_beat: Score) -> Int? {
  :finished(score) = entry.outcome else return none
  if score == Score { ..to_beat, poles: score.poles } { score.poles } else { none }
}

fn count_below(ascending: [Int], poles: Int) -> Int {
  proved require ascending.is_sorted()
  claim result == ascending.count(other => other < poles)

  ascending.partition_point(other => other < poles)
}

fn ascending_poles(entries: [Entry], to_beat: Score) -> List<Int> {
  claim result.is_sorted()
  claim every poles: Int {
    result.count(other => other < poles)
      == entries.count(other => is_placed_under(other, to_beat, poles))
  }

  entries.filter_map(entry => ranked_poles(entry, to_beat)).sorted()
}

fn place_all(entries: [Entry], to_beat: Score) -> List<Standing> {
  claim result.size == entries.size
  claim every at, standing in result {
    standing.position == at and is_fair(standing.placing, entries[at], entries, to_beat)
  }

  ascending = ascending_poles(entries, to_beat)
  List.filled_by(entries.size, position => {
    placing = ranked_poles(entries[position], to_beat).map(poles => {
      fewer = count_below(ascending, poles)
      Placing { place: fewer + 1, poles, has_won: fewer == 0 and poles < to_beat.poles }
    })

    Standing { position, placing }
  })
}

pub fn judge(challenge: Str, to_beat: Score, answers: [Entry]) -> Contest {
  claim result.to_beat == to_beat
  claim result.entries == [Entry { name: challenge, outcome: :finished(to_beat) }] + answers

  // Each routine is listed once, and fairly.
  claim result.standings.size == result.entries.size
  claim every at in 0..result.entries.size {
    any standing in result.standings { standing.position == at }
  }

  claim every standing in result.standings {
    standing.position < result.entries.size
      and is_fair(standing.placing, result.entries[standing.position], result.entries, to_beat)
  }

  // The challenge never beats itself, and nobody wins by falling or by daring less.
  claim every standing in result.standings {
    if standing.has_won() {
      standing.position > 0
        and answers[standing.position - 1].outcome is :finished(score)
        and score.squares >= to_beat.squares
    }
  }

  // Nobody is listed above a routine with a better place, or while out, above one that's placed.
  claim every below in 0..result.standings.size {
    every above in 0..below {
      if result.standings[below].placing is some(lower) {
        result.standings[above].placing is some(higher) and higher.place <= lower.place
      }
    }
  }

  entries = [Entry { name: challenge, outcome: :finished(to_beat) }] + answers

  // The sort is stable, so routines that tie stay in the order given, as do those that are out.
  standings = place_all(entries, to_beat)
    .sorted_by(standing => (standing.placing is none, standing.placing?.place else 0))
  Contest { to_beat, entries, standings }
}

pub fn Standing.is_challenge(self) -> Bool { @position == 0 }
pub fn Standing.has_won(self) -> Bool { @placing is some(placing) and placing.has_won }

pub fn Contest.name_of(self, standing: Standing) -> Str { @entries[standing.position].name }
