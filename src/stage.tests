import ./dance { PoleLimit }
import ./model { FewPoles, Sample, Tracks, gallery, model, moves_of, shortages }
import ./moves { Move }
import ./scene { expect_true_scene, inked_beats, narrow }
import ./viewer { Mark, sheet_for, sheet_of }

fn expect_true_stage(moves: [Move], poles: PoleLimit? = none) {
  stage = sheet_for(moves, poles).group("stage")
  tracks = model(moves, poles)
  var views = expect_true_scene(stage, tracks, tracks.poles(), tracks.flown())
  for beat in inked_beats(stage) {
    expect 0 <= beat <= tracks.last_beat() and (beat == 0) == tracks.danced.is_empty()
  }

  expect_boldest_inked(stage, tracks)
  stop = tracks.stop else {
    expect stage.groups("refused").is_empty()
    return
  }

  narrow(
    edit views,
    "the cross",
    view => view.shows_refusal(stage.group("refused"), tracks.refused_hop(stop)),
  )
}

const boldest_first: List<Move> = [:leap(4), :leap(3), :rear, :leap(2)]

fn expect_boldest_inked(stage: Mark, tracks: Tracks) {
  boldest = boldest_first.first_where(move => tracks.danced.has(move)) else return
  expect inked_beats(stage).any(beat => tracks.hop(:head, beat).move == boldest)
}

test "the stage's marks are where the dance put them" (sample: Sample) {
  expect_true_stage(sample.moves())
}

test "the gallery's stages have their marks where the dance put them" {
  for moves in gallery() { expect_true_stage(moves) }
}

test "on few poles, the stage's marks are where the dance put them" (
  sample: Sample,
  poles: FewPoles,
) {
  expect_true_stage(sample.moves(), poles)
}

test "when the poles run out, the cross is where one is lacking" {
  for (moves, poles) in shortages() { expect_true_stage(moves, poles) }
}

test "each gap that the head leaps is measured once, if there's room" {
  stage =
    sheet_of("leap 2, step, leap 3, turn left, leap 4, turn left, turn left, leap 4").group("stage")
  expect stage.groups("measurement").map(gap => gap.writings()[0].text())
    == ["1.0 m", "1.5 m", "2.0 m"]
}

test "the boldest move is inked, even if a lesser one is better seen" {
  (routine, beat) = each(
    ("repeat 8 \{ leap 2 } turn right, leap 3", 10),
    ("leap 3, leap 3, turn left, leap 4", 4),
    ("rear, turn right, leap 3", 3),
  )

  expect inked_beats(sheet_of(routine).group("stage")).has(beat)
}

test "the boldest move is inked whichever way it goes, and however long the dance is" {
  lesser = each("step", "leap 2", "rear, step")
  bearing = each("turn left", "turn right", "wheel left", "wheel right", "wheel left, turn left")
  bolder = each("rear", "leap 3", "leap 4")
  routine = "repeat {each(2, 300)} \{ {lesser} } {bearing}, {bolder}"
  expect_boldest_inked(sheet_of(routine).group("stage"), model(moves_of(routine)))
}

// While the lion lies north, it's seen nearly end on.
test "of equal moves, one is inked where the dancers are well apart on the page" {
  (routine, beat) = each(
    ("wheel left, step, rear, wheel right, step, rear", 6),
    ("rear, wheel left, leap 2, rear", 1),
  )

  expect inked_beats(sheet_of(routine).group("stage")).has(beat)
}

test "a label steps aside from another lion, so that its own lion can stay" {
  routine = "leap, leap, leap 3, leap, step, wheel right, rear, leap 3, leap, leap, step, leap, "
    + "step, wheel right, step, turn left, turn left, rear, wheel left, wheel left"
  expect inked_beats(sheet_of(routine).group("stage")) == [3, 18]
  expect_true_stage(moves_of(routine))
}
