// A contest's result, as it's printed.
import ./contest { Contest, Standing }
import ./escaping { escaped }
import ./score { Score }

pub fn standings_text(contest: Contest) -> Text {
  lines = ["to beat: {contest.to_beat.summary()}"]
    + contest.standings.map(standing => line_for(contest, standing))
    + [verdict(contest)]

  lines.map(line => "{escaped(line)}\n").join("")
}

fn line_for(contest: Contest, standing: Standing) -> Text {
  entry = contest.entries[standing.position]
  if standing.placing is some(placing) {
    tag = if standing.is_challenge() { " (the challenge)" } else { "" }
    return "{placing.place.with_commas()}. {entry.name}: {placing.poles.with_commas()} poles{tag}"
  }

  match entry.outcome {
    :stopped(message) => "out. {entry.name}: {message}"
    :finished(score) => "out. {entry.name}: {differences(score, contest.to_beat)}"
  }
}

fn differences(own: Score, to_beat: Score) -> Text {
  var measures = List<Text>()
  if own.leaps != to_beat.leaps {
    measures.push("leaps {own.leaps.with_commas()}, not {to_beat.leaps.with_commas()}")
  }

  if own.gaps != to_beat.gaps {
    measures.push("gaps {own.gaps.with_commas()}, not {to_beat.gaps.with_commas()}")
  }

  if own.squares != to_beat.squares {
    measures.push("length {own.length()}, not {to_beat.length()}")
  }

  measures.join("; ")
}

fn verdict(contest: Contest) -> Text {
  winners = contest.standings.filter(standing => standing.has_won())
  names = winners.map(winner => contest.name_of(winner)).join(", ")
  match winners.size {
    0 => "the challenge stands"
    1 => "winner: {names}"
    else => "winners: {names}"
  }
}
