// How bold a move or a beat is. That depends on the dance alone, and not on how it's seen.
import ./instants { Instant }
import ./moves { LeapLength, Move }

// A leap or a rear. These are the moves that the sheet shows off, and they're bolder than any
// other.
pub fn is_feat(move: Move?) -> Bool { move is some(:leap(_) | :rear) }

pub fn move_boldness(move: Move?) -> Int {
  match move {
    none | some(:turn(_)) => 0
    some(:step) => 1
    some(:wheel(_)) => 2
    some(:rear) => 5
    some(:leap(squares)) => 2 * Int(squares)
  }
}

// Longer leaps are bolder, and a rear comes between a leap of 2 and a leap of 3.
claim every shorter: LeapLength {
  every longer: LeapLength {
    if shorter < longer { move_boldness(:leap(shorter)) < move_boldness(:leap(longer)) }
  }
}

claim move_boldness(:leap(2)) < move_boldness(:rear) < move_boldness(:leap(3))

// Both dancers' moves together. The audience mostly watches the head.
pub fn beat_boldness(instant: Instant) -> Int {
  4 * move_boldness(instant.head.move) + move_boldness(instant.tail.move)
}
