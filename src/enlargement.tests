import ./model { Sample, gallery, head_leaps, model, moves_of, text_of }
import ./scene { expect_true_scene, inked_beats, narrow, oblique, plates_in, views_fitting }
import ./viewer { Mark, sheet_for, sheet_of }

fn beats_in(enlargement: Mark) -> List<Int> {
  caption = enlargement.writings()[0].text().trim_prefix("boldest stretch: beats ")
  [first, last] = caption.words().filter_map(word => word.to_int())
    else panic("the caption doesn't name two beats")
  List.filled_by(last - first + 1, n => first + n)
}

fn expect_true_enlargement(routine: Str) {
  sheet = sheet_of(routine)
  tracks = model(moves_of(routine))
  enlargement = sheet.group("enlargement")
  stretch = enlargement.group("stretch")
  beats = beats_in(enlargement)
  expect 1 <= beats[0] and beats[beats.size - 1] <= tracks.last_beat()

  hops = beats.flat_map(beat => [tracks.hop(:head, beat), tracks.hop(:tail, beat)])
  spots = Set.of(hops.flat_map(hop => [hop.from, hop.to])).keys()
  views = expect_true_scene(stretch, tracks, spots, hops.filter(hop => hop.from != hop.to))
  expect inked_beats(stretch).all(beat => beats.has(beat))

  // It has the dance's longest leap, and measures some of its own.
  leaps = head_leaps(hops)
  expect leaps.map(hop => hop.from.metres_to(hop.to)).max()
    == tracks.leaps().map(hop => hop.from.metres_to(hop.to)).max()
  expect stretch.groups("measurement").is_empty() == leaps.is_empty()

  // The whole dance is still there, much smaller, and the stretch is outlined on it.
  var whole = views_fitting(plates_in(sheet.group("stage")), tracks.poles(), oblique)
  marked = Box.around(enlargement.paths()[0].points())
  narrow(edit whole, "the outline", view => {
    tops = Box.around(spots.map(spot => view.top_of(spot)))
    marked.joined(tops) == marked and marked.width() < tops.width() + 2 * view.axes.x.x + 7
  })

  expect views[0].axes.x.x > 1.49 * whole[0].axes.x.x
}

test "a thin strip has its boldest stretch enlarged, with each gap measured" {
  routine = "repeat 30 \{ leap 3, rear, step }"
  expect_true_enlargement(routine)
  gaps = sheet_of(routine).group("enlargement").group("stretch").groups("measurement")
  expect gaps.map(gap => gap.writings()[0].text()) == ["1.5 m", "1.5 m", "1.5 m", "1.5 m"]
}

test "a strip is enlarged whichever way it runs, and however it ends" {
  opening =
    each("", "wheel left, wheel left", "turn left", "turn right", "wheel left", "wheel right")
  stride = each("step", "leap 2", "leap 3, rear")
  expect_true_enlargement("{opening} repeat 150 \{ {stride} } {each("", "leap 9")}")
}

test "the same strip is enlarged if it goes away from the viewer" {
  expect_true_enlargement("{each("turn left", "wheel right")} repeat 30 \{ leap 3, rear, step }")
}

test "the enlargement's marks are where the dance put them" (sample: Sample) {
  expect_true_enlargement("repeat 200 \{ leap 2 }\n{text_of(sample.moves())}")
}

test "a dance that fills the stage has no enlargement" {
  for moves in gallery() { expect sheet_for(moves).groups("enlargement").is_empty() }
  field = "repeat 8 \{ repeat 20 \{ leap 3 } wheel left, leap 3, wheel left, "
    + "repeat 20 \{ leap 3 } wheel right, leap 3, wheel right }"
  expect sheet_of(field).groups("enlargement").is_empty()
}
