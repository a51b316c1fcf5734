import ./performance { perform }
import ./routine { parse }

fn instants_of(text: Str) -> List<Instant> { distinct_instants(perform(parse(text)).dance) }

fn inked_beats(text: Str) -> List<Int> {
  boldest_apart(instants_of(text), Camera.oblique(:right), 0).map(instant => instant.beat)
}

test "the longest leap is inked first, then a rear that has room" {
  expect inked_beats("step, leap 2, leap 3, step") == [3]
  expect inked_beats("rear, repeat 12 \{ step }, leap 3") == [14, 1]
}

test "a lesser move is inked before a bolder one is inked again" {
  expect inked_beats("repeat 30 \{ leap 3 } repeat 9 \{ step } rear").first_items(2) == [2, 40]
}

test "a lion that never moves is still inked" { expect inked_beats("") == [0] }

test "a long dance has only a few lions" { expect inked_beats("repeat 99 \{ leap }").size == 5 }
