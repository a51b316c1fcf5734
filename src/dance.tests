import ./model { FewPoles, Sample, model }

// Performs the moves until one is refused.
fn dance_of(routine: [Move], poles: PoleLimit? = none) -> (Dance, Fault?) {
  var dance = Dance.new(poles), fault: Fault? = none
  for move in routine {
    fault = dance.perform(move)?.fault
    if fault is not none { break }
  }

  dance.finish()
  (dance, fault)
}

fn fault_of(routine: [Move], poles: PoleLimit? = none) -> Fault? { dance_of(routine, poles).1 }

test "the tail lands on the head's poles, a beat later" {
  (dance, _) = dance_of([:leap(2), :leap(2)])
  expect dance.beats.map(beat => (beat.head.spot.x, beat.tail.spot.x))
    == [(2, 0), (4, 0), (6, 2), (6, 4)]
  expect dance.poles.size == 4
}

test "the costume allows a leap of three ahead, or of four sideways" {
  expect fault_of([:leap(3)]) is none
  expect fault_of([:leap(4)]) == :overstretched
  expect fault_of([:turn(:left), :leap(4)]) is none
  expect fault_of([:turn(:left), :leap(5)]) == :overstretched
  expect fault_of([:leap(4_294_967_295)]) == :overstretched
}

test "backward, the lion can step but not leap" {
  expect fault_of([:turn(:left), :turn(:left), :step]) is none
  expect fault_of([:turn(:left), :turn(:left), :leap(2)]) == :shared_pole
  expect fault_of([:turn(:left), :turn(:left), :leap(3)]) == :inside_out
}

test "a refusal says where the head would have landed, and where the tail would have been" {
  var dance = Dance.new()
  expect dance.perform(:leap(3)) is none
  expect dance.perform(:leap(4))
    == Refusal { fault: :overstretched, landing: Spot { x: 9, y: 0 }, tail: Spot { x: 3, y: 0 } }
}

test "a refused move leaves the dance as if the routine had ended before it" {
  expect dance_of([:step, :leap(9), :step]).0 == dance_of([:step]).0
}

test "a move needs a pole for each dancer's landing" {
  expect fault_of([:leap(3)], 4) is none
  (dance, fault) = dance_of([:leap(3)], 3)
  expect fault == :out_of_poles(3) and dance.poles.size == 2
}

test "a move is refused even if only the tail would lack a pole" {
  back_too_far: List<Move> = [:step, :turn(:left), :turn(:left), :step, :step]
  expect fault_of(back_too_far[..4], 4) is none
  expect fault_of(back_too_far, 4) == :out_of_poles(4)
  expect fault_of(back_too_far, 5) is none
}

test "turning, rearing and landing on a standing pole are free" {
  expect fault_of([:rear, :turn(:left), :turn(:right)], 2) is none
  expect fault_of([:leap(3), :rear, :turn(:left)], 4) is none
  expect fault_of(List.filled(9, Move.wheel(:left)), 4) is none
}

test "any other fault comes before a shortage of poles" {
  expect fault_of([:leap(4)], 2) == :overstretched
  expect fault_of([:turn(:left), :turn(:left), :leap(2)], 2) == :shared_pole
  expect fault_of([:turn(:left), :turn(:left), :leap(3)], 2) == :inside_out
}

fn expect_as_modeled(routine: [Move], poles: PoleLimit? = none) {
  (dance, fault) = dance_of(routine, poles)
  tracks = model(routine, poles)
  expect fault == tracks.stop?.fault
  expect dance.beats.size == tracks.last_beat() + 1
  for at, beat in dance.beats {
    expect beat.head.spot == tracks.hop(:head, at).to
    expect beat.tail.spot == tracks.hop(:tail, at).to
  }

  expect Set.of(dance.poles.keys()) == Set.of(tracks.poles())
}

const repertoire: List<Move> = [
  :step,
  :leap(2),
  :leap(3),
  :leap(4),
  :leap(5),
  :rear,
  :turn(:left),
  :turn(:right),
  :wheel(:left),
  :wheel(:right),
]

test "every routine of four moves matches the model, on any number of poles" {
  poles = PoleLimit.of(each(1..=10))  // 1 gives none, and four moves need 10 at most
  for a in repertoire {
    for b in repertoire {
      for c in repertoire {
        for d in repertoire { expect_as_modeled([a, b, c, d], poles) }
      }
    }
  }
}

test "longer routines match the model" (routine: List<Move>) { expect_as_modeled(routine) }

test "routines that go a long way before they stop match the model" (sample: Sample) {
  expect_as_modeled(sample.moves())
}

test "routines that are given few poles match the model" (sample: Sample, poles: FewPoles) {
  expect_as_modeled(sample.moves(), poles)
}
