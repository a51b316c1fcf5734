import ./model { Sample, model, text_of }
import ./performance { perform }
import ./routine { parse }

fn stretch_of(text: Str) -> List<Instant> { boldest_stretch(perform(parse(text)).dance, 8) }

fn beats_of(text: Str) -> (Int, Int) {
  stretch = stretch_of(text)
  (stretch[0].beat, stretch[stretch.size - 1].beat)
}

test "the longest leap is in the middle of the stretch, unless the dance ends too near it" {
  expect beats_of("repeat 20 \{ step } leap 2, repeat 20 \{ step }") == (18, 24)
  expect beats_of("leap 2, repeat 20 \{ step }") == (1, 7)
  expect beats_of("repeat 20 \{ step } leap 2") == (15, 22)
}

test "one longer leap is bolder than many shorter ones, or than rears that cross no gap" {
  (first, last) = beats_of("repeat 20 \{ {each("leap 2", "rear")} } repeat 20 \{ step } leap 3")
  expect first > 20 and last == 42
}

test "of equal leaps, those in bolder company are chosen, and then the earliest" {
  expect beats_of("leap 2, repeat 20 \{ step } rear, leap 2, repeat 20 \{ step }") == (19, 26)
  expect beats_of("repeat 2 \{ repeat 10 \{ step } leap 2 } repeat 10 \{ step }") == (8, 14)
}

test "a stretch is a short run of beats that has the dance's longest leap" (sample: Sample) {
  text = "step\n{text_of(sample.moves())}"
  stretch = stretch_of(text)
  expect every at, instant in stretch { instant.beat == stretch[0].beat + at }
  expect stretch.sum(squares_travelled) <= 8

  longest = model(sample.moves()).danced
    .filter_map(move => if move is :leap(squares) { squares } else { none })
    .max()
  if longest is some(squares) {
    expect stretch.any(instant => instant.head.move == :leap(squares))
  }
}
