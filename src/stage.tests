import ./canvas { Point, point }
import ./dance { PoleLimit }
import ./model { FewPoles, Sample, Tracks, gallery, model, moves_of, shortages }
import ./moves { Move }
import ./scene { arcs_in, narrow, plates_in, views_fitting }
import ./viewer { Mark, is_near, sheet_for, sheet_of }

// North goes up the page, and leans to either side.
const oblique: List<(Point, Point)> = [
  (point(1, 0), point(0.58, -0.36)),
  (point(1, 0), point(-0.58, -0.36)),
]

fn expect_true_stage(moves: [Move], poles: PoleLimit? = none) {
  stage = sheet_for(moves, poles).group("stage")
  tracks = model(moves, poles)
  var views = views_fitting(plates_in(stage), tracks.poles(), oblique)
  expect not views.is_empty()
  expect_upright_poles(stage)

  arcs = arcs_in(stage)
  narrow(edit views, "an arc", view => view.has_arcs(arcs, tracks.flown()))

  leaps = tracks.leaps()
  measurements = stage.groups("measurement")
  expect measurements.size <= tracks.score().gaps
  narrow(
    edit views,
    "a measurement",
    view => measurements.all(gap => leaps.any(leap => view.measures(gap, leap))),
  )

  // Each lion is followed by its label, which is the only writing that's not in a group.
  lions = stage.groups("lion")
  labels = stage.writings()
  expect 1 <= lions.size <= 5 and labels.size == lions.size
  for at, lion in lions {
    beat = labels[at].text().trim_prefix("beat ").to_int() else panic("the label names no beat")
    expect 0 <= beat <= tracks.last_beat() and (beat == 0) == tracks.danced.is_empty()
    narrow(
      edit views,
      "the lion of beat {beat}",
      view => view.shows_lion(lion, tracks.hop(:head, beat), tracks.hop(:tail, beat), arcs),
    )

    horn = lion.group("lion-head").axes.at(point(19, -73))
    expect labels[at].place().y < horn.y and (labels[at].place() - horn).length() < 100
  }

  expect_boldest_inked(stage, tracks)
  stop = tracks.stop else {
    expect stage.groups("refused").is_empty()
    return
  }

  narrow(
    edit views,
    "the cross",
    view => view.shows_refusal(stage.group("refused"), tracks.refused_hop(stop)),
  )
}

const boldest_first: List<Move> = [:leap(4), :leap(3), :rear, :leap(2)]

fn expect_boldest_inked(stage: Mark, tracks: Tracks) {
  boldest = boldest_first.first_where(move => tracks.danced.has(move)) else return
  expect inked_beats(stage).any(beat => tracks.hop(:head, beat).move == boldest)
}

// All the poles are equally tall, and the far ones are drawn first.
fn expect_upright_poles(stage: Mark) {
  plates = plates_in(stage)
  bases = stage.paths().map(base => base.center())
  height = point(0, bases[0].y - plates[0].y)
  expect height.y > 0 and bases.size == plates.size
  expect plates.map(plate => plate.y).is_sorted()
  for at, pole in stage.groups("pole") {
    shaft = pole.paths()[0].points()
    expect is_near(bases[at], plates[at] + height)
    expect is_near(shaft[1].mix(shaft[2], 0.5), plates[at])
    expect is_near(shaft[0].mix(shaft[3], 0.5), bases[at])
  }
}

test "the stage's marks are where the dance put them" (sample: Sample) {
  expect_true_stage(sample.moves())
}

test "the gallery's stages have their marks where the dance put them" {
  for moves in gallery() { expect_true_stage(moves) }
}

test "on few poles, the stage's marks are where the dance put them" (
  sample: Sample,
  poles: FewPoles,
) {
  expect_true_stage(sample.moves(), poles)
}

test "when the poles run out, the cross is where one is lacking" {
  for (moves, poles) in shortages() { expect_true_stage(moves, poles) }
}

test "each gap that the head leaps is measured once, if there's room" {
  stage =
    sheet_of("leap 2, step, leap 3, turn left, leap 4, turn left, turn left, leap 4").group("stage")
  expect stage.groups("measurement").map(gap => gap.writings()[0].text())
    == ["1.0 m", "1.5 m", "2.0 m"]
}

fn inked_beats(stage: Mark) -> List<Int> {
  stage.writings().map(label => {
    label.text().trim_prefix("beat ").to_int() else panic("the label names no beat")
  })
}

test "the boldest move is inked, even if a lesser one is better seen" {
  (routine, beat) = each(
    ("repeat 8 \{ leap 2 } turn right, leap 3", 10),
    ("leap 3, leap 3, turn left, leap 4", 4),
    ("rear, turn right, leap 3", 3),
  )

  expect inked_beats(sheet_of(routine).group("stage")).has(beat)
}

test "the boldest move is inked whichever way it goes, and however long the dance is" {
  lesser = each("step", "leap 2", "rear, step")
  bearing = each("turn left", "turn right", "wheel left", "wheel right", "wheel left, turn left")
  bolder = each("rear", "leap 3", "leap 4")
  routine = "repeat {each(2, 300)} \{ {lesser} } {bearing}, {bolder}"
  expect_boldest_inked(sheet_of(routine).group("stage"), model(moves_of(routine)))
}

// While the lion lies north, it's seen nearly end on.
test "of equal moves, one is inked where the dancers are well apart on the page" {
  (routine, beat) = each(
    ("wheel left, step, rear, wheel right, step, rear", 6),
    ("rear, wheel left, leap 2, rear", 1),
  )

  expect inked_beats(sheet_of(routine).group("stage")).has(beat)
}

test "a label steps aside from another lion, so that its own lion can stay" {
  routine = "leap, leap, leap 3, leap, step, wheel right, rear, leap 3, leap, leap, step, leap, "
    + "step, wheel right, step, turn left, turn left, rear, wheel left, wheel left"
  expect inked_beats(sheet_of(routine).group("stage")) == [3, 18]
  expect_true_stage(moves_of(routine))
}
