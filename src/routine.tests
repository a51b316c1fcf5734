import ./model { moves_of }

fn error_of(text: Str) -> Text {
  _ = parse(text) catch e { return "{e.line}:{e.column} {e.message}" }
  "no error"
}

test "every word is read" {
  expect moves_of("step leap leap 3 turn left wheel right rear")
    == [:step, :leap(2), :leap(3), :turn(:left), :wheel(:right), :rear]
}

test "commas, comments, capitals and a byte-order mark make no difference" {
  expect moves_of("\u{feff}# 獅\r\nLeap 3,,STEP# leap\r\nrepeat 1\{rear},")
    == [:leap(3), :step, :rear]
  expect moves_of(each("", " \n", "# leap", ",")).is_empty()
}

test "a comma may come before a leap's length or a repeat's brace" {
  expect moves_of(each("leap, 3", "repeat 1, \{ leap 3 }")) == [:leap(3)]
}

test "a comma inside a number is a mistake, and doesn't shorten it" {
  expect error_of("repeat 1,000 \{ step }").contains("expected `\{`")
  expect error_of("leap 2,5").ends_with("but found `5`")
}

test "a comment ends with its line, even if that ends in a lone CR" {
  expect moves_of("# two leaps\rleap\rleap 3\r") == [:leap(2), :leap(3)]
}

test "repeats nest" {
  expect moves_of("repeat 2 \{ step repeat 2 \{ rear } } leap")
    == [:step, :rear, :rear, :step, :rear, :rear, :leap(2)]
  expect moves_of("repeat 1 \{".repeat(100_000) + "step" + "}".repeat(100_000)) == [:step]
}

test "a move knows its cue, and the cue knows its line" {
  routine = parse("step\n\nrepeat 2 \{\n  rear\n}")
  expect routine.play().map(((_, at)) => routine.cues[at].line) == [1, 4, 4]
}

test "a mistake is reported where it was made" {
  expect error_of("step\n  prance")
    == "2:3 expected step, leap, turn, wheel, rear or repeat, but found `prance`"
  expect error_of("turn") == "1:5 `turn` needs `left` or `right`"
  expect error_of("wheel round") == "1:7 `wheel` needs `left` or `right`"
  expect error_of("leap {each("0", "1", "-3", "2.5", "4294967296", "9".repeat(30))}")
    == "1:6 `leap` takes a whole number of squares, such as 2, 3 or 4"
  expect error_of("repeat {each("0", "-1", "", "0".repeat(25), "9".repeat(25) + "x")}\{ step }")
    == "1:8 `repeat` needs a count, as in `repeat 3 \{ leap }`"
  expect error_of("repeat 2 step").starts_with("1:10 expected")
  expect error_of("step repeat 2 \{ step") == "1:6 this `repeat` has no `}`"
  expect error_of("step }") == "1:6 this `}` closes no `repeat`"
  expect error_of("repeat 2 \{ }") == "1:12 there's nothing to repeat"
}

type SmallCount = Int where 1 <= it <= 3
data Block { count: SmallCount, first: Move, rest: List<Move> }

test "a routine plays as if its repeats had been written out" (blocks: List<Block>) {
  var text = "rear", expected: List<Move> = [:rear]
  for block in blocks.first_items(4) {
    moves = [block.first] + block.rest
    text = "repeat {block.count} \{ {text}\n{moves.map(move => move.words()).join(", ")} }"
    once = expected + moves
    expected = List.filled(block.count, once).flat_map(round => round)
  }

  expect moves_of(text) == expected
}

// What may stand between two words, and how many lines it ends.
table Gap       | written: Str         | lines: Int {
  space         | " "                  | 0
  tab           | "\t"                 | 0
  comma         | ","                  | 0
  lf            | " \n"                | 1
  cr_lf         | "\r\n"               | 1
  cr            | "\r"                 | 1
  comment_lf    | "# leap 9 }\n"       | 1
  comment_cr_lf | "# step\r\n"         | 1
  comment_cr    | "# repeat 2 \{ 獅\r" | 1
}

// `gaps` are used in turn, before each word, number and brace.
test "any gaps between the words give the same routine, with each word on its line" (
  blocks: List<Block>,
  gaps: List<(Gap, List<Gap>)>,
) {
  words = blocks.flat_map(block => {
    moves = ([block.first] + block.rest).map(move => Word.move(move))
    [Word.repeat(RepeatCount { rounds: block.count })] + moves + [Word.end]
  })

  var text = "", line = 1, used = 0, expected = List<Cue>()
  for word in words {
    for at, token in word.text().words().list() {
      (first, more) = gaps.get(used % max(gaps.size, 1)) else (Gap.space, List<Gap>())
      used += 1
      for gap in [first] + more.first_items(3) {
        text.add(gap.written)
        line += gap.lines
      }

      if at == 0 { expected.push(Cue { word, line }) }
      text.add(token)
    }
  }

  expect parse(text).cues == expected
}

test "damaged text is refused, or else it plays to its end" (position: u8, inserted: Char?) {
  text = "repeat 2 \{ leap 3, repeat 3 \{ turn left } } # done\nrear"
  at = Int(position) % text.size
  damaged = text[..at] + (inserted.map(c => "{c}") else "") + text[at + 1..]
  played = moves_of(damaged) catch _ { return }
  expect played.size < 1000
}
