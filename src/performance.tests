import ./model { FewPoles, Sample, forest, gallery, model, shortages, text_of, thrifty }
import ./routine { parse }

fn score_of(text: Str) -> Score { perform(parse(text)).score }
fn note_on(text: Str) -> Text? { perform(parse(text)).mishap?.explanation() }

test "leaps of two reuse the head's poles, and leaps of three don't" {
  expect score_of("repeat 5 \{ leap 2 }") == Score { leaps: 5, gaps: 5, squares: 10, poles: 7 }
  expect score_of("repeat 5 \{ leap 3 }") == Score { leaps: 5, gaps: 5, squares: 15, poles: 12 }
}

test "a gap counts once, whichever way it's leapt" {
  expect score_of("turn left repeat 9 \{ leap 4, turn left, turn left }")
    == Score { leaps: 9, gaps: 1, squares: 36, poles: 4 }
}

test "only leaps count as leaps" {
  expect score_of("") == Score { leaps: 0, gaps: 0, squares: 0, poles: 2 }
  expect score_of("rear, wheel left, turn right, step")
    == Score { leaps: 0, gaps: 0, squares: 0, poles: 6 }
}

test "an impossible move ends the dance, and scores nothing" {
  expect score_of("leap, leap 4, leap") == score_of("leap")
  expect score_of("repeat 9000000000000000000 \{ leap, turn left }").leaps == 2
}

test "the note says why a move is impossible" {
  expect note_on("leap 3") is none
  expect note_on("rear, leap 4")
    == "Beat 2: leap 4 would put the dancers 3.0 m apart, and the costume allows 2.5 m."
  expect note_on("turn left, leap 5")
    == "Beat 2: leap 5 would put the dancers 2.7 m apart, and the costume allows 2.5 m."
  expect note_on("turn left, turn left, leap")
    == "Beat 3: leap 2 would land the head on the pole where the tail stands. One pole, one dancer."
  expect note_on("turn left, turn left, leap 3")
    == "Beat 3: leap 3 would carry the head back over the tail, and turn the costume inside out."
}

test "the head dances the routine's moves in order, up to the refused one" (moves: List<Move>) {
  performance = perform(parse(moves.map(move => move.words()).join("\n")))
  danced = performance.dance.beats.filter_map(beat => beat.head_move)
  expect danced == moves.first_items(danced.size)
  expect performance.mishap?.move == moves.get(danced.size)
  expect performance.dance.beats.filter_map(beat => beat.tail_move) == danced
}

fn expect_as_modeled(moves: [Move], poles: PoleLimit? = none) {
  performance = perform(parse(text_of(moves)), poles)
  tracks = model(moves, poles)
  expect performance.score == tracks.score()
  expect performance.mishap == tracks.stop.map(stop => Mishap {
    refusal: Refusal { fault: stop.fault, landing: stop.landing, tail: stop.tail },
    move: stop.move,
    beat: tracks.danced.size + 1,
    cue: tracks.danced.size,
  })
}

test "the score and the mishap match the model's" (sample: Sample) {
  expect_as_modeled(sample.moves())
}

test "the gallery's scores and mishaps match the model's" {
  for moves in gallery() { expect_as_modeled(moves) }
}

test "on few poles, the score and the mishap match the model's" (sample: Sample, poles: FewPoles) {
  expect_as_modeled(sample.moves(), poles)
}

test "the shortages' scores and mishaps match the model's" {
  for (moves, poles) in shortages() { expect_as_modeled(moves, poles) }
}

test "the note writes the number of poles as the score does" {
  expect perform(parse("repeat 999 \{ leap }"), 1000).mishap?.explanation()
    == "Beat 999: leap 2 would need more than 1,000 poles."
}

test "the two sample routines fit the same daring onto 24 poles and onto 11" {
  careless = score_of(forest)
  expect careless == Score { leaps: 8, gaps: 8, squares: 24, poles: 24 }
  expect score_of(thrifty) == Score { ..careless, poles: 11 }
}
