import ./contest { Entry, Outcome, judge }

const to_beat = Score { leaps: 2000, gaps: 1500, squares: 5001, poles: 1200 }

fn lines_for(answers: [Entry]) -> List<Text> {
  standings_text(judge("c", to_beat, answers)).lines().map(line => "{line}")
}

fn winner_named(name: Str) -> Entry {
  Entry { name, outcome: :finished(Score { ..to_beat, poles: 1100 }) }
}

test "the measures that differ are written as in the score, with the answer's own first" {
  outcome = Outcome.finished(Score { leaps: 1999, gaps: 1501, squares: 5000, poles: 4 })
  expect lines_for([Entry { name: "a", outcome }])[2]
    == "out. a: leaps 1,999, not 2,000; gaps 1,501, not 1,500; length 2500.0 m, not 2500.5 m"
}

test "a place in the thousands has a comma" {
  expect lines_for(List.filled(1000, winner_named("a")))[1001]
    == "1,001. c: 1,200 poles (the challenge)"
}

test "a name is printed as typed" {
  name = each("Zoë & <Co>", "\{\"a\": 1}", " a\\n 'b' ", "long/".repeat(2000))
  lines = lines_for([winner_named(name)])
  expect lines[1] == "1. {name}: 1,100 poles" and lines[3] == "winner: {name}"
}

test "a name can't forge a line" {
  expect lines_for([winner_named("a\nwinner:\t\u{1b}[1mb")])[3]
    == `winner: a\x0awinner:\x09\x1b[1mb`
}

test "each routine has one line, whatever its name or its message" (name: Text, message: Text) {
  lines = lines_for([winner_named(name), Entry { name, outcome: :stopped(message) }])
  expect lines.size == 5
  expect lines.all(line => not line.char_list().any(char => char.is_unsafe_to_print()))
}
