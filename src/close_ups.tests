import ./dance { PoleLimit }
import ./instants { instant_on }
import ./model {
  FewPoles, Hop, Sample, Stop, Tracks, gallery, metres_between, model, moves_of, shortages,
}
import ./moves { Move }
import ./paint { blots_of, expect_no_writing_on_lions }
import ./performance { perform }
import ./routine { parse }
import ./scene { View, arcs_in, crossed_spot, narrow, plates_in, reads_as, role_of, views_fitting }
import ./viewer { Mark, close_ups_on, drawing_of, is_red, sheet_for, sheet_of }

// From any side of the floor, with the far side up the page and leaning either way.
fn side_views_of(close_up: Mark, hops: [Hop]) -> List<View> {
  var directions = List<(Point, Point)>()
  for away in [point(0.58, -0.24), point(-0.58, -0.24)] {
    right = point(1, 0)
    directions.extend([(right, away), (-away, right), (-right, -away), (away, -right)])
  }

  spots = Set.of(hops.flat_map(hop => [hop.from, hop.to])).keys()
  views = views_fitting(plates_in(close_up), spots, directions)
  expect not views.is_empty()
  views
}

fn captions_of(close_up: Mark) -> List<Text> { close_up.writings().map(caption => caption.text()) }

fn expect_true_beat(close_up: Mark, tracks: Tracks) {
  captions = captions_of(close_up)
  beat = close_up.writings()[0].beat()
  head = tracks.hop(:head, beat)
  tail = tracks.hop(:tail, beat)
  words = [head, tail].map(hop => hop.move?.words() else "holds still")
  expect 0 <= beat <= tracks.last_beat() and (beat == 0) == tracks.danced.is_empty()
  expect captions == ["beat {beat}, head: {words[0]}", "tail: {words[1]}"]
  expect close_up.groups("refused").is_empty()

  var views = side_views_of(close_up, [head, tail])
  arcs = arcs_in(close_up)
  narrow(
    edit views,
    "an arc",
    view => view.has_arcs(arcs, [head, tail].filter(hop => hop.from != hop.to)),
  )
  narrow(edit views, "the lion", view => view.shows_lion(close_up.group("lion"), head, tail, arcs))
  if head.move is some(:leap(_)) {
    narrow(
      edit views,
      "the measurement",
      view => view.measures(close_up.group("measurement"), head),
    )
  } else {
    expect close_up.groups("measurement").is_empty()
  }
}

fn expect_true_stop(close_up: Mark, tracks: Tracks, stop: Stop) {
  head = tracks.hop(:head, tracks.last_beat() + 1)
  tail = tracks.hop(:tail, tracks.last_beat() + 1)
  expect captions_of(close_up)
    == ["beat {tracks.danced.size + 1}: no {stop.move.words()}", "both dancers hold their poles"]
  expect close_up.writings().all(is_red) and arcs_in(close_up).is_empty()

  var views = side_views_of(close_up, [head, tail])
  narrow(edit views, "the lion", view => view.shows_lion(close_up.group("lion"), head, tail, []))
  narrow(
    edit views,
    "the cross",
    view => view.shows_refusal(close_up.group("refused"), tracks.refused_hop(stop)),
  )
  if stop.fault is :overstretched {
    stretch = close_up.group("measurement")
    expect reads_as(stretch, stop.tail, stop.landing)
    narrow(
      edit views,
      "the stretch",
      view => view.spans(stretch, stop.tail, crossed_spot(head.to, stop.landing)),
    )
  } else {
    expect close_up.groups("measurement").is_empty()
  }
}

fn expect_true_close_ups(moves: [Move], poles: PoleLimit? = none) {
  var close_ups = close_ups_on(sheet_for(moves, poles))
  tracks = model(moves, poles)
  expect 1 <= close_ups.size <= 3
  if tracks.stop is some(stop) {
    expect_true_stop(close_ups.remove(close_ups.size - 1), tracks, stop)
  }

  for close_up in close_ups { expect_true_beat(close_up, tracks) }
}

test "each close-up shows the beat that its caption names" (sample: Sample) {
  expect_true_close_ups(sample.moves())
}

test "each of the gallery's close-ups shows the beat that its caption names" {
  for moves in gallery() { expect_true_close_ups(moves) }
}

test "on few poles, each close-up shows the beat that it names" (sample: Sample, poles: FewPoles) {
  expect_true_close_ups(sample.moves(), poles)
}

test "when the poles run out, the last close-up crosses out the one that's lacking" {
  for (moves, poles) in shortages() { expect_true_close_ups(moves, poles) }
}

fn covers(mark: Mark, box: Box) -> Bool { blots_of(mark).any(blot => blot.touches(box)) }

fn expect_faces_in_sight(close_up: Mark) {
  [tail, head] = close_up.group("lion").groups("athlete") else panic("a lion has two dancers")
  for (dancer, other) in [(tail, head), (head, tail)] {
    expect not covers(other, blots_of(dancer.group("face"))[0].box)
  }
}

fn faces_its_arrow(close_up: Mark) -> Bool {
  arc = arcs_in(close_up).first_where(drawn => drawn.role is :head)
    else panic("the head has no arc")
  (arc.to.x - arc.from.x) * close_up.group("lion").axes.x.x > 0
}

fn expect_clear_cross(close_up: Mark) {
  expect not covers(close_up.group("lion"), blots_of(close_up.group("refused"))[1].box)
}

test "a wheel's close-up has both faces in sight, and the lion faces the way that it goes" {
  close_up = close_ups_on(sheet_of("wheel {each("left", "right")}, leap 3"))[0]
  expect_faces_in_sight(close_up)
  expect faces_its_arrow(close_up)
}

test "a refused wheel's cross is clear of the lion" {
  sheet = sheet_of("wheel {each("left", "right")}, leap 3", 2)
  expect_clear_cross(close_ups_on(sheet)[1])
}

// The narrowest panel that a sheet has.
const small_panel = Box { left: 0, top: 0, right: 272, bottom: 315 }

// Every close-up comes through here, so this is also where its writing is checked.
fn drawn(draw: fn(edit Canvas)) -> Mark {
  close_up = drawing_of(draw)
  expect_no_writing_on_lions(close_up)
  close_up
}

fn any_move() -> Text {
  each(
    "step",
    "leap 2",
    "leap 3",
    "leap 4",
    "turn left",
    "turn right",
    "wheel left",
    "wheel right",
    "rear",
    "",
  )
}

// The camera goes round with the lion, so a close-up depends only on which way the dancers face
// along it, and on their two moves. These are all that a routine can give.
test "in every close-up both faces are in sight, and a lion that leaps or wheels faces its arrow" {
  opening = "wheel right " + "turn left ".repeat(each(0..4))
  dance = perform(parse("{opening} {any_move()} {any_move()}")).dance
  for beat in dance.beats.size - 2..dance.beats.size {
    instant = instant_on(dance, beat)
    close_up = drawn((edit canvas) => draw_beat(edit canvas, dance, instant, small_panel))
    expect_faces_in_sight(close_up)

    // A wheel out of a sideways leap can take the head back toward the tail, who's still in the
    // air.
    was = dance.beats[max(beat - 1, 0)].head
    is_backing = instant.tail.is_leap()
      and instant.head.move is some(:wheel(_))
      and dance.beats[beat].head.facing == was.spine
    if instant.head.move is some(:leap(_) | :wheel(_)) {
      expect faces_its_arrow(close_up) != is_backing
    }
  }
}

// The last move is refused, since there are only the poles that the others need.
fn expect_clear_stop(routine: Str) {
  moves = moves_of(routine)
  performance = perform(parse(routine), PoleLimit.of(model(moves[..moves.size - 1]).poles().size))
  mishap = performance.mishap else panic("nothing was refused")
  close_up = drawn((edit canvas) => draw_stop(edit canvas, performance.dance, mishap, small_panel))
  expect_faces_in_sight(close_up)

  // This cross belongs on the tail's pole, at his feet.
  if mishap.refusal.fault is not :shared_pole { expect_clear_cross(close_up) }
}

test "whatever the head can't do, both faces are in sight and the cross is clear of the lion" {
  opening = each("", "wheel right, leap 3, leap 3 ") + "turn left ".repeat(each(0..4))
  move = each("step", "leap {each(2..8)}", "wheel left", "wheel right")
  expect_clear_stop("{opening} {move}")
}

// Each first takes the tail to where the head will land, and then comes back.
test "the cross is as clear when it's the tail that lacks a pole" {
  (side, other) = each(("left", "right"), ("right", "left"))
  hop = each("step", "leap 2", "leap 3", "leap 4")
  aside = "turn {side}, {hop}, turn {side}, turn {side}, {hop}, turn {other}"
  (routine, last) = each(
    ("leap 2, {aside}, step, step, turn {other}", hop),
    ("step, turn {side}, step, turn {side}, step, turn {side}, step, turn {side}", "wheel {side}"),
  )

  expect_clear_stop("{routine}, {last}")
}
