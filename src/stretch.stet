// Finds the boldest stretch of a long dance.
import ./boldness { beat_boldness }
import ./dance { Dance }
import ./instants { Instant, instant_on }

// The beats around the longest leap, in which the head travels `squares` at most. Of equals, it's
// the one whose beats are boldest in all, and then the earliest.
pub fn boldest_stretch(dance: Dance, squares: Int) -> List<Instant> {
  require dance.beats.size > 1

  // Both totals run to the end of each beat.
  instants = List.filled_by(dance.beats.size, beat => instant_on(dance, beat))
  travel = running_totals(instants.map(squares_travelled))
  boldness = running_totals(instants.map(beat_boldness))
  latest_start = max(travel[travel.size - 1] - squares, 0)

  stretches = instants[1..].map(middle => {
    start = ((travel[middle.beat - 1] + travel[middle.beat] - squares) / 2).clamp(0, latest_start)
    first = travel.partition_point(so_far => so_far < start) + 1
    last = travel.partition_point(so_far => so_far <= start + squares) - 1
    leap = if middle.head.is_leap() { squares_travelled(middle) } else { 0 }
    Stretch { first, last, leap, boldness: boldness[last] - boldness[first - 1] }
  })

  best = stretches.max_by(stretch => (stretch.leap, stretch.boldness, -stretch.first))
    else panic("a move was danced")
  copy instants[best.first..=best.last]
}

data Stretch { first: Int, last: Int, leap: Int, boldness: Int }

// A wheel goes one square along and one across.
fn squares_travelled(instant: Instant) -> Int {
  (instant.head.to.x - instant.head.from.x).abs() + (instant.head.to.y - instant.head.from.y).abs()
}

fn running_totals(amounts: [Int]) -> List<Int> {
  var totals = List<Int>(), total = 0
  for amount in amounts {
    total += amount
    totals.push(total)
  }

  totals
}
