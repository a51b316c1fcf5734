// What a routine's moves would do if nothing stopped them. Only claims use this. It works from the
// moves alone, so that a dance can be judged against it.
import ./dance { Dance, PoleLimit, fits, is_possible }
import ./floor { Spot, turned }
import ./moves { Dancer, Move, Role, squares_ahead }

// How the head would be turned after the first `count` moves. Its place doesn't affect what's
// possible, and so is left out.
pub spec fn bearing_after(moves: [(Move, Int)], count: Int) -> Dancer {
  decreases count

  if not 0 < count <= moves.size {
    return Dancer { spot: Spot { x: 0, y: 0 }, facing: :east, spine: :east }
  }

  before = bearing_after(moves, count - 1)
  match moves[count - 1].0 {
    :turn(side) => Dancer { ..before, facing: turned(before.facing, side) }
    :wheel(side) => Dancer {
      ..before,
      facing: turned(before.facing, side),
      spine: turned(before.spine, side),
    }
    :step | :leap(_) | :rear => before
  }
}

// A Spot whose numbers can't overflow.
pub spec data Place { x: Int, y: Int }

pub spec fn place_of(spot: Spot) -> Place { Place { x: spot.x, y: spot.y } }

spec fn middle_after(moves: [(Move, Int)], count: Int) -> Place {
  decreases count

  if not 0 < count <= moves.size { return Place { x: 1, y: 0 } }
  before = middle_after(moves, count - 1)
  facing = bearing_after(moves, count - 1).facing
  squares = squares_ahead(moves[count - 1].0)
  Place { x: before.x + squares * facing.dx, y: before.y + squares * facing.dy }
}

// Where a dancer is after performing the first `count` moves.
pub spec fn place_after(moves: [(Move, Int)], count: Int, role: Role) -> Place {
  middle = middle_after(moves, count)
  spine = bearing_after(moves, count).spine
  match role {
    :head => Place { x: middle.x + spine.dx, y: middle.y + spine.dy }
    :tail => Place { x: middle.x - spine.dx, y: middle.y - spine.dy }
  }
}

// Either dancer starts here, or lands here in the first `count` moves.
pub spec fn is_visited(moves: [(Move, Int)], count: Int, place: Place) -> Bool {
  decreases count

  place == place_after(moves, count, :head)
    or place == place_after(moves, count, :tail)
    or (count > 0 and is_visited(moves, count - 1, place))
}

// How many poles the first `count` moves need, counting the opening two.
pub spec fn poles_for(moves: [(Move, Int)], count: Int) -> Int {
  decreases count

  if count <= 0 { return 2 }
  poles_for(moves, count - 1)
    + poles_raised(moves, count, :head)
    + poles_raised(moves, count, :tail)
}

spec fn poles_raised(moves: [(Move, Int)], count: Int, role: Role) -> Int {
  if is_visited(moves, count - 1, place_after(moves, count, role)) { 0 } else { 1 }
}

// The move at `at` is possible after those before it, and there are poles enough for them all.
pub spec fn can_dance(moves: [(Move, Int)], at: Int, pole_limit: PoleLimit?) -> Bool {
  0 <= at < moves.size
    and is_possible(bearing_after(moves, at), moves[at].0)
    and fits(poles_for(moves, at + 1), pole_limit)
}

spec fn is_head_after(moves: [(Move, Int)], count: Int, head: Dancer) -> Bool {
  head.facing == bearing_after(moves, count).facing
    and head.spine == bearing_after(moves, count).spine
    and place_of(head.spot) == place_after(moves, count, :head)
}

// An unfinished dance has its head and its poles where the moves so far would put them.
pub spec fn is_as_rehearsed(dance: Dance, moves: [(Move, Int)]) -> Bool {
  count = dance.beats.size - 1
  is_head_after(moves, count, dance.last_beat().head)
    and dance.poles_reserved() == poles_for(moves, count)
    and every spot: Spot {
      dance.is_reserved(spot) == is_visited(moves, count, place_of(spot))
    }
}

pub proof fn next_move_is_as_rehearsed(dance: Dance, moves: [(Move, Int)], move: Move) {
  spec count = dance.beats.size
  spec head = dance.last_beat().head

  require is_as_rehearsed(dance, moves), count <= moves.size and move == moves[count - 1].0

  claim is_possible(head, move) == is_possible(bearing_after(moves, count - 1), move)
  claim is_head_after(moves, count, head.after(move, :head))
  claim place_of(dance.next_tail.after(move, :tail).spot) == place_after(moves, count, :tail)
  claim dance.poles_reserved_with(
    head.after(move, :head).spot,
    dance.next_tail.after(move, :tail).spot,
  ) == poles_for(moves, count)
}
