import ./canvas { Point }
import ./dance { PoleLimit }
import ./floor { Side }
import ./model { Ending, FewPoles, Phrase, Sample, gallery, moves_of, shortages, text_of }
import ./paint { blots_of, expect_no_writing_on_lions }
import ./performance { perform }
import ./routine { parse }
import ./scene { role_of }
import ./viewer { Mark, close_ups_on, contest_sheet_of, groups_in, sheet_of, texts_in, writings_in }

test "the stage has each pole, each flight and each measured gap" {
  stage = sheet_of("leap 3, step, rear").group("stage")
  expect groups_in(stage, "pole").size == 6
  expect groups_in(stage, "arc").size == 4
  expect groups_in(stage, "lion").size == 1
  expect texts_in(stage).count(text => text == "1.5 m") == 1
}

test "an impossible move is crossed out, and raises no pole" {
  sheet = sheet_of("leap, leap {each(4, 4_294_967_295)}, leap")
  stage = sheet.group("stage")
  expect groups_in(stage, "refused").size == 1 and groups_in(stage, "pole").size == 3
  expect texts_in(sheet.group("studies")).has("both dancers hold their poles")
}

test "the stop's close-up gives the true length of a leap that's drawn shorter" {
  expect texts_in(sheet_of("leap 98").group("studies")).has("50.0 m")
}

test "any routine's sheet shows as many poles as it scores" (phrases: List<Phrase>) {
  routine = phrases.map(phrase => phrase.words).join(" ")
  performance = perform(parse(routine))
  sheet = sheet_of(routine)
  stage = sheet.group("stage")
  poles = performance.dance.poles.size
  expect groups_in(stage, "pole").size == poles
  expect groups_in(sheet.group("plan"), "pole").size == poles
  expect texts_in(sheet.group("margin").group("score")).has("{poles.with_commas()} poles")
  expect not groups_in(stage, "lion").is_empty()
  expect groups_in(stage, "refused").is_empty() == (performance.mishap is none)
  expect groups_in(sheet, "note").is_empty() == (performance.mishap is none)
}

test "a score in the thousands is written with a comma" {
  score = sheet_of("repeat 499 \{ leap 3 }").group("margin").group("score")
  expect texts_in(score).has("1,000 poles")
}

test "poles less than a pixel apart are all on the plan" {
  plan = sheet_of("repeat 69 \{ turn right, leap 4, turn left } step").group("plan")
  expect groups_in(plan, "pole").size == 142
}

// The points that a part of the sheet reaches. A lion's are its two ends, its horn and its feet.
fn reach_of(mark: Mark) -> List<Point> {
  if mark.is_writing() {
    box = mark.line_box()
    return [point(box.left, box.top), point(box.right, box.bottom)]
  }

  if mark.get("class") == "lion" {
    head = mark.group("lion-head").axes
    return [
      head.at(point(19, -73)),
      head.at(point(68, -7)),
      mark.group("plume").axes.at(point(-62, -26)),
    ] + mark.groups("athlete").map(athlete => athlete.place())
  }

  if mark.tag.starts_with("<path ") { mark.points() } else { mark.children.flat_map(reach_of) }
}

// Other tests read a line of writing by its label, so its letters have to spell the same.
fn expect_legible(line: Mark, sheet: Mark) {
  ids = line.tag.split_text("href='#")[1..].map(rest => copy rest.cut('\'').0)
  expect ids == line.text().lower_ascii().replace(" ", "").bytes.map(char => "g{char}")
  expect ids.all(id => sheet.paths().any(glyph => glyph.get("id") == id and glyph.get("d") != ""))

  // Each letter starts after the one before, and the narrowest is 2 wide.
  starts = line.tag.split_text(" x='")[1..].filter_map(rest => rest.cut('\'').0.to_float())
  expect starts.size == ids.size
  expect every at in 1..starts.size { starts[at] > starts[at - 1] + 2 }
}

fn expect_apart(boxes: [Box]) {
  for at, box in boxes { expect not boxes[..at].any(earlier => earlier.overlaps(box)) }
}

// Under a lion's label, the last thing painted is a clean patch. No pole, arc or cross is drawn
// over a label or a measurement, though the dots that lead to the cross may be.
fn expect_readable_labels(stage: Mark) {
  expect stage.writings().size == stage.groups("lion").size
  marks = stage.children.filter(mark => not mark.is_writing() and mark.get("class") != "refused")
  for label in stage.writings() {
    box = label.line_box()
    top = marks.last_where(mark => blots_of(mark).any(blot => blot.touches(box))) else continue
    patch = blots_of(top)[0].box
    expect top.get("class") == "patch" and patch.joined(box) == patch
  }

  first = marks.find_where(mark => mark.get("class") == "measurement") else marks.size
  expect not marks[first..].any(mark => mark.get("class") is "pole" | "arc")
  for refused in stage.groups("refused") {
    cross = blots_of(refused)[1].box
    expect not writings_in(stage).any(line => line.line_box().overlaps(cross))
  }
}

// The enlargement stays in its outline, which nothing else enters.
fn expect_own_room(enlargement: Mark, stage: Mark, others: [Box]) {
  room = Box.around(enlargement.paths()[1].points())
  inside = Box.around(reach_of(enlargement.group("stretch")))
  caption = enlargement.writings()[0].line_box()
  expect room.joined(inside).joined(caption) == room and not inside.overlaps(caption)
  expect 0 < room.left and room.right < 1256 and not others.any(box => box.overlaps(room))
  expect not stage.children.any(mark => Box.around(reach_of(mark)).overlaps(room))
}

fn expect_tidy(routine: Str, poles: PoleLimit? = none) {
  expect_tidy_page(sheet_of(routine, poles), 1220)
}

fn expect_tidy_page(sheet: Mark, height: F64) {
  expect sheet.get("height") == "{height}"
  pictures =
    [sheet.group("stage"), sheet.group("plan")] + close_ups_on(sheet) + sheet.groups("standings")
  boxes = pictures.map(picture => Box.around(reach_of(picture)))
    + writings_in(sheet.group("margin")).map(line => line.line_box())
    + sheet.writings().map(line => line.line_box())

  page = Box { left: 0, top: 0, right: 1600, bottom: height }
  for box in boxes { expect page.joined(box) == page }
  expect_apart(boxes)
  expect_apart(sheet.group("plan").groups("floor").map(floor => Box.around(reach_of(floor))))
  for enlargement in sheet.groups("enlargement") {
    expect_own_room(enlargement, pictures[0], boxes[1..])
  }

  expect_apart(writings_in(sheet).map(line => line.line_box()))
  expect_no_writing_on_lions(sheet)
  for picture in [pictures[0]] + sheet.groups("enlargement").map(large => large.group("stretch")) {
    expect_readable_labels(picture)
  }

  // The margin is ruled off, and the pictures stay on their side.
  expect boxes[..pictures.size].all(box => box.right < 1256)
  expect reach_of(sheet.group("margin")).all(p => 1260 < p.x < 1600)
  for line in writings_in(sheet) { expect_legible(line, sheet) }
}

test "all that's drawn is on the page, and no part runs into another" (sample: Sample) {
  expect_tidy(text_of(sample.moves()))
}

test "all of the gallery's drawings are on the page, and no part runs into another" {
  for moves in gallery() { expect_tidy(text_of(moves)) }
}

test "a sheet is tidy on any number of poles" (sample: Sample, poles: FewPoles) {
  expect_tidy(text_of(sample.moves()), poles)
}

test "a sheet is tidy whichever move runs out of poles" {
  for (moves, poles) in shortages() { expect_tidy(text_of(moves), poles) }
  for opening in ["", "turn left"] { expect_tidy("{opening} repeat 600 \{ leap 3 }", 1000) }
}

test "long dances, long lines and huge numbers stay on the page" {
  expect_tidy(
    each(
      "repeat 30 \{ leap 3, rear, step }",
      "repeat 300 \{ leap 3 }",
      "turn left, repeat 300 \{ leap 4 }",
      "repeat 9 \{ repeat 9 \{ leap 3 } wheel right }",
      "repeat 1000 \{ rear } turn left, turn left, leap",
      "repeat 1000 \{ rear } leap 4294967295",
      "wheel right, ".repeat(60),
      "repeat 1 \{\n".repeat(6) + "leap 4294967295" + "}".repeat(6),
      "repeat 1 \{\n".repeat(6) + "repeat 9000000000000000000 \{ leap 4" + "}".repeat(7),
      "repeat 1 \{\n".repeat(6) + "repeat {"4".repeat(1000)} \{ leap 4" + "}".repeat(7),
    )
  )
}

test "the key gives the head the solid line, and the tail the dashed one" {
  sheet = sheet_of("")
  for (role, words) in [(Role.head, "the head"), (Role.tail, "the tail, a beat later")] {
    label = try sheet.writings().first_where(line => line.text() == words)
    beside = sheet.paths()
      .filter(path => path.get("id") == "" and (path.end() - label.place()).length() < 20)
    expect beside.map(role_of) == [role, role]
  }
}

test "the plan's key is a square or more above the page's bottom edge" {
  sheet = sheet_of("leap")
  key = Box.around(reach_of(sheet.group("plan").group("opening-key")))
  expect sheet.get("height").to_float() is some(height) and key.bottom + 20 <= height
}

test "a plan that fills its frame stays clear of a close-up that fills its panel" {
  expect_tidy(
    each(
      "turn left, leap 3, turn left, turn left, leap 3, turn left, leap 3, turn right, "
        + "wheel left, wheel left, rear, leap 3, turn right, turn right, leap 3",
      "step, wheel left, wheel left, turn right, step, step, turn left, turn left, leap 4, "
        + "turn right, leap 3, rear",
    )
  )
}

test "a long dance's beat labels stay out of the margin" {
  expect_tidy("repeat 1000 \{ step } leap 3")
}

test "a long dance's labels aren't written over one another" {
  expect_tidy(
    each(
      "repeat 60 \{ rear, step } repeat 200 \{ turn right, leap 3, turn left, leap 2 } leap 3",
      "rear, repeat 20 \{ leap 2, rear, turn right, leap 4, turn left } repeat 2 \{ leap 3 }",
    )
  )
}

// Each leaves the lion facing ahead, so that any of them can follow any other.
table Stride | words: Str {
  step       | "step"
  leap       | "leap 3"
  rear       | "rear, step"
  left       | "turn left, leap 4, turn right"
  right      | "turn right, leap 4, turn left"
  half_left  | "turn left, leap 3, turn right, leap 2"
  half_right | "turn right, leap 3, turn left, leap 2"
}

// A journey goes far enough to make its lions small, and a wait first makes their labels long.
data Journey { wait_digits: Digits, legs: [(Stride, Rounds); 3], last: Stride }
type Digits = Int where 0 <= it <= 4
type Rounds = Int where 1 <= it <= 60

fn Journey.text(self) -> Text {
  var travel = ""
  for (stride, rounds) in @legs { travel.add("repeat {rounds} \{ {stride.words} }\n") }
  travel.add(@last.words)

  // The longest wait ends the journey on the last beat that a dance may have.
  wait = min(Int(10).pow(@wait_digits), 10_000 - moves_of(travel).size)
  "repeat {wait} \{ rear }\n{travel}"
}

test "however far a dance goes, its writing is clear of the margin and of other writing" (
  journey: Journey,
) {
  expect_tidy(journey.text())
}

// A detour before the leaps costs poles, and adds no daring.
fn with_steps(steps: Int, leaps: Str) -> Text { "step ".repeat(steps) + leaps }

test "a contest's sheet is tidy, whatever the names" (
  names: [Text; 3],
  sample: Sample,
  steps: [Digits; 3],
) {
  leaps = "leap 3\n{text_of(Sample { ..sample, ending: none }.moves())}"
  routines =
    List.filled_by(10, n => (names[n % 3].repeat(n + 1) + "w", with_steps(steps[n % 3], leaps)))
  expect_tidy_page(contest_sheet_of(routines), 1640)
}

test "a contest's sheet is tidy with the widest names, and with long dances" {
  name = each("W".repeat(300), "i".repeat(300), "it's <a> \"name\" & \u{1}")
  leaps = each("leap", "repeat 500 \{ leap 3 }", "turn left, repeat 40 \{ leap 4 }")
  best = each(0, 1)
  routines = List.filled_by(12, n => (name, with_steps(if n == best { 0 } else { 9 }, leaps)))
  expect_tidy_page(contest_sheet_of(routines), 1640)
}

test "a name keeps its round brackets in the title, the standings and the plan" {
  sheet = contest_sheet_of([("c.lion", "step, leap"), ("ann (1).lion", "leap")])
  expect texts_in(sheet).filter(text => text.starts_with("ann"))
    == ["ann (1).lion", "ann (1).lion: 3 poles", "ann (1).lion"]
  expect_tidy_page(sheet, 1640)
}

test "a lion hides no measurement, and no other lion's label" {
  expect_tidy(
    each(
      "repeat 2 \{ repeat 5 \{ leap 3 } wheel right }",
      "leap, leap, leap 3, leap, step, wheel right, rear, leap 3, leap, leap, step, leap, step, "
        + "wheel right, step, turn left, turn left, rear, wheel left, wheel left",
    )
  )
}

// A dance that comes round again has lions in front of its far rows, and of each other.
data Circuit { sides: [(Stride, Few); 3], corner: Side, ending: Ending? }
type Few = Int where 1 <= it <= 6

test "a dance that comes round in front of itself is tidy" (circuit: Circuit) {
  sides = circuit.sides.map(((stride, rounds)) => "repeat {rounds} \{ {stride.words} }")
  expect_tidy("{sides.join(" wheel {circuit.corner.name} ")} {circuit.ending?.words else ""}")
}

test "a label can be read in the thick of a forest" {
  row = "repeat 20 \{ leap 3 }"
  expect_tidy(
    "repeat 8 \{ {row} wheel left, leap 3, wheel left, {row} wheel right, leap 3, wheel right }"
  )
}
