const to_beat = Score { leaps: 8, gaps: 7, squares: 24, poles: 12 }

fn answer_on(poles: Int) -> Entry {
  Entry { name: "answer", outcome: :finished(Score { ..to_beat, poles }) }
}

// Each routine's position and place, in the order of the standings, with a star for a winner.
fn ranking(answers: [Entry]) -> Text {
  judge("challenge", to_beat, answers).standings
    .map(standing => {
      place: Text = if standing.placing is some(placing) { "{placing.place}" } else { "out" }
      "{standing.position}:{place}{if standing.has_won() { "*" } else { "" }}"
    })
    .join(" ")
}

test "routines that tie share a place, and the next place is skipped" {
  expect ranking([13, 11, 10, 11, 10].map(answer_on)) == "3:1* 5:1* 2:3 4:3 0:5 1:6"
}

test "an answer that only equals the challenge is listed after it, and hasn't won" {
  expect ranking([12, 13, 12].map(answer_on)) == "0:1 1:1 3:1 2:4"
}

test "an answer with more daring or less is out, however few its poles" {
  cheap = Score { ..to_beat, poles: 4 }
  change = each(-1, 1)
  outcome: Outcome = each(
    Outcome.finished(Score { ..cheap, leaps: 8 + change }),
    Outcome.finished(Score { ..cheap, gaps: 7 + change }),
    Outcome.finished(Score { ..cheap, squares: 24 + change }),
    Outcome.stopped("it fell"),
  )

  expect ranking([Entry { name: "odd", outcome }, answer_on(11)]) == "2:1* 0:2 1:out"
}

// There are few counts of poles, on either side of the challenge's, so that ties are common.
type Poles = Int where 10 <= it <= 14
type Answer = fair(Poles) | timid(Poles) | fallen

fn Answer.entry(self) -> Entry {
  match self {
    :fair(poles) => answer_on(poles)
    :timid(poles) => Entry {
      name: "timid",
      outcome: :finished(Score { ..to_beat, gaps: 6, poles }),
    }
    :fallen => Entry { name: "fallen", outcome: :stopped("it fell") }
  }
}

// Calls out each count of poles in turn, as a judge might.
fn model_ranking(answers: [Answer]) -> Text {
  all = [Answer.fair(12)] + answers
  var lines = List<Text>()
  for called in 10..=14 {
    place = lines.size + 1
    star = if place == 1 and called < 12 { "*" } else { "" }
    for at, answer in all {
      if answer is :fair(poles) and poles == called { lines.push("{at}:{place}{star}") }
    }
  }

  for at, answer in all {
    if answer is not :fair(_) { lines.push("{at}:out") }
  }

  lines.join(" ")
}

test "the standings match a plain model's" (answers: List<Answer>) {
  expect ranking(answers.map(answer => answer.entry())) == model_ranking(answers)
}
