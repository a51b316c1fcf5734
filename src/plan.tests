import ./canvas { Point }
import ./model { Hop, Sample, Tracks, gallery, model, moves_of, text_of }
import ./moves { Move }
import ./performance { perform }
import ./routine { parse }
import ./scene { View, role_of, views_fitting }
import ./viewer { Mark, contest_sheet_of, is_near, sheet_for }

test "landings are counted for both dancers" {
  landings = count_landings(perform(parse("leap, rear, leap, turn left")).dance)
  expect [0, 2, 4, 6].map(x => landings.get(Spot { x, y: 0 }))
    == [some(1), some(2), some(2), some(1)]
  expect landings.size == 4
}

test "a small plan's poles stand where the paper's lines cross" {
  spots = [Spot { x: 0, y: 0 }, Spot { x: 5, y: -5 }]
  camera = from_above(spots, Box { left: 63, top: 861, right: 360, bottom: 1120 })
  expect spots.map(spot => camera.top_of(spot)) == [point(120, 900), point(320, 1100)]
}

// An arrow starts in the middle of one pole, and stops at the rim of the other.
fn is_arrow_of(arrow: Mark, hop: Hop, view: View, radius: F64) -> Bool {
  role_of(arrow) == hop.role
    and is_near(arrow.start(), view.top_of(hop.from))
    and ((arrow.end() - view.top_of(hop.to)).length() - radius).abs() < 1
}

// The key says which mark is whose, and each goes round its pole without hiding it.
fn expect_true_opening(plan: Mark, key: Mark, view: View, tracks: Tracks, radius: F64) {
  marks = plan.group("opening").paths()
  expect marks.size == 2
  for (words, spot) in [("head starts", tracks.head[0]), ("tail starts", tracks.tail[0])] {
    label = key.writings().first_where(line => line.text() == words) else panic("no {words}")
    [sample] = key.paths().filter(path => (path.start() - label.place()).length() < 30)
      else panic("expected one mark beside {words}")
    [mark] = marks.filter(path => path.get("stroke") == sample.get("stroke"))
      else panic("expected one mark like the key's")

    around = Box.around(mark.points())
    expect mark.points().size == sample.points().size
    expect is_near(around.center(), view.top_of(spot))
    expect max(radius + 2, 4.9) < around.width() / 2 < radius + 7
  }
}

fn expect_true_plan(moves: [Move]) {
  plan = sheet_for(moves).group("plan")
  _ = expect_true_floor(plan, plan.group("opening-key"), moves)
}

// Returns the size of a square.
fn expect_true_floor(plan: Mark, key: Mark, moves: [Move]) -> F64 {
  tracks = model(moves)
  flown = tracks.flown()
  discs = plan.groups("pole").map(pole => pole.paths()[0])
  north_up = (point(1, 0), point(0, -1))
  [view] = views_fitting(discs.map(disc => disc.center()), tracks.poles(), [north_up])
    else panic("misplaced: a pole")
  radius = (discs[0].start() - discs[0].center()).length()
  expect_true_opening(plan, key, view, tracks, radius)

  writings = plan.writings()
  for spot in tracks.poles() {
    is_opening = spot == tracks.head[0] or spot == tracks.tail[0]
    landings = flown.count(hop => hop.to == spot) + if is_opening { 1 } else { 0 }
    colors =
      discs.filter(disc => is_near(disc.center(), view.top_of(spot))).map(disc => disc.get("fill"))
    expect colors == [if landings == 1 { "#fbf7ea" } else { "#ffd75e" }]

    // A figure is left out only if the disc is too small for it.
    inside =
      writings.filter(figure => (figure.line_box().center() - view.top_of(spot)).length() < radius)
    figures = inside.map(figure => figure.text())
    expect figures == ["{landings}"] or (figures.is_empty() and (radius < 6.1 or landings > 99))
  }

  arrows = plan.paths().filter(path => path.get("d").contains("C"))
  expect flown.all(hop => arrows.any(arrow => is_arrow_of(arrow, hop, view, radius)))
  expect arrows.all(arrow => flown.any(hop => is_arrow_of(arrow, hop, view, radius)))
  view.axes.x.x
}

test "the plan counts each pole's landings, and gilds those with two or more" (sample: Sample) {
  expect_true_plan(sample.moves())
}

test "the gallery's plans count each pole's landings, and gild those with two or more" {
  for moves in gallery() { expect_true_plan(moves) }
}

test "a pole with a hundred landings is still gold, though its figure is left out" {
  expect_true_plan(moves_of("repeat 198 \{ wheel left }"))
}

test "the opening poles are marked even where the poles are too small to see" {
  tracks = model(moves_of("repeat 300 \{ leap 3 }"))
  plan = sheet_for(tracks.danced).group("plan")
  centers = plan.groups("pole").map(pole => pole.paths()[0].center())
  [view] = views_fitting(centers, tracks.poles(), [(point(1, 0), point(0, -1))])
    else panic("misplaced: a pole")
  expect_true_opening(plan, plan.group("opening-key"), view, tracks, 0)
}

test "the key is clear of the descenders above it" {
  plan = sheet_for([]).group("plan")
  lowest = plan.writings().map(line => line.axes.at(point(0, 7)).y).max() else panic("no captions")
  expect plan.group("opening-key").writings().all(line => line.line_box().top > lowest)
}

fn expect_both_plans(challenge: Str, winner: Str) {
  plans = contest_sheet_of([("c", challenge), ("out", "hop"), ("w", winner)]).group("plan")
  [left, right] = plans.groups("floor") else panic("expected two plans")
  key = plans.group("opening-key")
  sizes = [(left, challenge), (right, winner)].map(
    ((floor, text)) => expect_true_floor(floor, key, moves_of(text))
  )
  expect (sizes[0] - sizes[1]).abs() < 0.1

  poles = [challenge, winner].map(text => model(moves_of(text)).poles().size)
  saved = poles[0] - poles[1]
  expect left.writings()[0].text() == "the challenge: {poles[0]} poles"
  expect right.writings()[0].text() == "w: {poles[1]} poles"
  expect plans.writings()[0].text()
    == if saved == 1 { "1 pole saved" } else { "{saved} poles saved" }
}

test "a winner's plan is beside the challenge's, at one scale, whichever is the larger" {
  expect_both_plans("step, leap", "leap")
  expect_both_plans("repeat 4 \{ leap, wheel left, leap }", "repeat 8 \{ leap }")
}

test "both plans are true to their dances" (sample: Sample) {
  winner = "leap\n{text_of(Sample { ..sample, ending: none }.moves())}"
  expect_both_plans("repeat 120 \{ step }\n{winner}", winner)
}

test "if the challenge stands, its plan is the only one" {
  plan = contest_sheet_of([("c", "leap 3"), ("a", "step, step, step, leap 3")]).group("plan")
  _ = expect_true_floor(plan, plan.group("opening-key"), moves_of("leap 3"))
  expect plan.groups("floor").is_empty()
  expect not plan.writings().any(line => line.text().ends_with("saved"))
}
