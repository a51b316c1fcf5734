import ./floor { Side }

// Performs the moves until one is refused.
fn dance_of(routine: [Move]) -> (Dance, Fault?) {
  var dance = Dance.new(), fault: Fault? = none
  for move in routine {
    fault = dance.perform(move)?.fault
    if fault is not none { break }
  }

  dance.finish()
  (dance, fault)
}

fn fault_of(routine: [Move]) -> Fault? { dance_of(routine).1 }

test "the tail lands on the head's poles, a beat later" {
  (dance, _) = dance_of([:leap(2), :leap(2)])
  expect dance.beats.map(beat => (beat.head.spot.x, beat.tail.spot.x))
    == [(2, 0), (4, 0), (6, 2), (6, 4)]
  expect dance.poles.size == 4
}

test "the costume allows a leap of three ahead, or of four sideways" {
  expect fault_of([:leap(3)]) is none
  expect fault_of([:leap(4)]) == :overstretched
  expect fault_of([:turn(:left), :leap(4)]) is none
  expect fault_of([:turn(:left), :leap(5)]) == :overstretched
  expect fault_of([:leap(4_294_967_295)]) == :overstretched
}

test "backward, the lion can step but not leap" {
  expect fault_of([:turn(:left), :turn(:left), :step]) is none
  expect fault_of([:turn(:left), :turn(:left), :leap(2)]) == :shared_pole
  expect fault_of([:turn(:left), :turn(:left), :leap(3)]) == :inside_out
}

test "a refusal says where the head would have landed, and where the tail would have been" {
  var dance = Dance.new()
  expect dance.perform(:leap(3)) is none
  expect dance.perform(:leap(4))
    == Refusal { fault: :overstretched, landing: Spot { x: 9, y: 0 }, tail: Spot { x: 3, y: 0 } }
}

test "a refused move leaves the dance as if the routine had ended before it" {
  expect dance_of([:step, :leap(9), :step]).0 == dance_of([:step]).0
}

// The model moves the whole lion at once, with directions as pairs of numbers. The lag is then a
// matter of reading the tail's track one place behind the head's.
type Pair = (Int, Int)
data Tracks { head: List<Pair>, tail: List<Pair>, fault: Fault? }

fn rotated(pair: Pair, side: Side) -> Pair {
  if side == :left { (-pair.1, pair.0) } else { (pair.1, -pair.0) }
}

fn model(routine: [Move]) -> Tracks {
  var middle = (1, 0), facing = (1, 0), spine = (1, 0)
  var tracks = Tracks { head: [(2, 0)], tail: [(0, 0)], fault: none }
  for move in routine {
    is_backward = facing == (-spine.0, -spine.1)
    squares = match move {
      :step => 1
      :leap(n) => Int(n)
      else => 0
    }

    middle = (middle.0 + facing.0 * squares, middle.1 + facing.1 * squares)
    if move is :turn(side) | :wheel(side) { facing = rotated(facing, side) }
    if move is :wheel(side) { spine = rotated(spine, side) }

    head = (middle.0 + spine.0, middle.1 + spine.1)
    tail = tracks.tail[tracks.tail.size - 1]
    tracks.fault = if head == tail {
      :shared_pole
    } else if is_backward and squares > 2 {
      :inside_out
    } else if F64(head.0 - tail.0).hypot(F64(head.1 - tail.1)) * 0.5 > 2.5 {
      :overstretched
    } else {
      none
    }

    if tracks.fault is not none { break }
    tracks.head.push(head)
    tracks.tail.push((middle.0 - spine.0, middle.1 - spine.1))
  }

  tracks
}

fn expect_as_modeled(routine: [Move]) {
  (dance, fault) = dance_of(routine)
  tracks = model(routine)
  count = tracks.head.size
  expect fault == tracks.fault
  expect dance.beats.size == if count == 1 { 1 } else { count + 1 }
  for at, beat in dance.beats {
    expect (beat.head.spot.x, beat.head.spot.y) == tracks.head[min(at, count - 1)]
    expect (beat.tail.spot.x, beat.tail.spot.y) == tracks.tail[max(at - 1, 0)]
  }

  expect Set.of(dance.poles.keys().map(spot => (spot.x, spot.y)))
    == Set.of(tracks.head + tracks.tail)
}

const repertoire: List<Move> = [
  :step,
  :leap(2),
  :leap(3),
  :leap(4),
  :leap(5),
  :rear,
  :turn(:left),
  :turn(:right),
  :wheel(:left),
  :wheel(:right),
]

test "every routine of four moves matches the model" {
  for a in repertoire {
    for b in repertoire {
      for c in repertoire {
        for d in repertoire { expect_as_modeled([a, b, c, d]) }
      }
    }
  }
}

test "longer routines match the model" (routine: List<Move>) { expect_as_modeled(routine) }
