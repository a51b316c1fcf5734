import ./viewer { Mark, contest_sheet_of, is_red }

// The same leap on 3 poles, and one more for each step before it.
fn on_poles(name: Str, poles: Int) -> (Text, Text) {
  steps = if poles == 3 { 0 } else { poles - 4 }
  (name, "step ".repeat(steps) + "leap")
}

// A row's words, in brackets if a red ring goes round them.
fn read_row(row: Mark) -> Text {
  words = row.writings().map(line => line.text()).join(" ")
  ring = row.paths().first() else return words
  inside = Box.around(ring.points())
  expect is_red(ring) and inside.height() < 40
  expect row.writings().all(line => inside.joined(line.line_box()) == inside)
  "({words})"
}

// The heading, the rows from the top down, and how many more there are.
fn board_of(routines: [(Text, Text)]) -> List<Text> {
  board = contest_sheet_of(routines).group("standings")
  rows = board.groups("standing")
  expect rows.map(row => row.writings()[0].place().y).is_sorted()
  lines = board.writings().map(line => line.text())
  lines[..1] + rows.map(read_row) + lines[1..]
}

test "each routine has its place and poles or is out, and just the winners are ringed" {
  routines = [
    on_poles("c", 7),
    ("fell", "leap 4"),
    on_poles("a", 3),
    on_poles("Zoë", 6),
    on_poles("b", 3),
  ]
  expect board_of(routines) == [
    "the standings",
    "(1. a 3 poles)",
    "(1. b 3 poles)",
    "3. Zo? 6 poles",
    "4. c 7 poles the challenge",
    "out fell",
  ]
}

test "nobody is ringed if the challenge stands" {
  expect board_of([on_poles("c", 3), on_poles("a", 3)])
    == ["the challenge stands", "1. c 3 poles the challenge", "1. a 3 poles"]
}

test "eight routines are shown, and the rest are counted" {
  (count, rest) = each((8, ""), (9, "and 1 more"), (1008, "and 1,000 more"))
  board = board_of([on_poles("c", 7)] + List.filled_by(count - 1, n => on_poles("{n}", 3)))
  expect board[7] == "(1. 6 3 poles)"
  expect board[8] == if count == 8 { "8. c 7 poles the challenge" } else { "(1. 7 3 poles)" }
  expect board[9..].join("") == rest
}

test "the sheet has the leader's name, and invites friends to beat the leader's score" {
  (poles, title, best) = each((3, "a", 3), (7, "c", 7), (9, "c", 7))
  sheet = contest_sheet_of([on_poles("c", 7), on_poles("a", poles)])
  expect sheet.writings()[0].text() == title
  margin = sheet.group("margin").writings().map(line => line.text()).join(" ")
  expect margin.ends_with("onto fewer than {best} poles?")
}
