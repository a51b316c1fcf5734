import ./instants { distinct_instants }
import ./performance { perform }
import ./routine { parse }

fn instants_of(text: Str) -> List<Instant> { distinct_instants(perform(parse(text)).dance) }

fn staged_beats(text: Str) -> List<Int> {
  pick_for_stage(instants_of(text), Camera.oblique(:right), 0).map(instant => instant.beat)
}

test "the longest leap is inked first, then a rear that has room" {
  expect staged_beats("step, leap 2, leap 3, step") == [3]
  expect staged_beats("rear, repeat 12 \{ step }, leap 3") == [14, 1]
}

test "a lesser move is inked before a bolder one is inked again" {
  expect staged_beats("repeat 30 \{ leap 3 } repeat 9 \{ step } rear").first_items(2) == [2, 40]
}

test "a lion that never moves is still inked" { expect staged_beats("") == [0] }

test "a long dance has only a few lions" { expect staged_beats("repeat 99 \{ leap }").size == 5 }

fn close_up_beats(text: Str) -> List<Int> {
  pick_for_close_ups(instants_of(text), 3).map(instant => instant.beat)
}

test "the close-ups show different moves, in the order of the dance" {
  expect close_up_beats("rear, step, leap 3, leap 3, leap 3, step, leap 2") == [1, 4, 7]
}

test "a routine of one move shows its start, its middle and its end" {
  expect close_up_beats("repeat 5 \{ leap }") == [1, 2, 6]
  expect close_up_beats("") == [0]
}

test "no close-up is spent on standing still" {
  expect close_up_beats("turn left repeat 9 \{ leap 4, turn left, turn left }") == [2, 3]
  expect close_up_beats("step") == [1, 2]
}

test "beat 0 is kept for a dance in which no move is danced" {
  expect close_up_beats("turn left") == [1, 2]
  expect close_up_beats("leap 4") == [0]
}
