// Holds a contest among routines that have been read: dances each of them, and ranks the answers.
import ./attempt { attempt, mishap_message, outcome_of }
import ./contest { Contest, Entry, judge }
import ./performance { Performance }
import ./sheet { draw_contest_sheet }
import ./source { Source }

// Why nobody can answer the challenge. The message begins with its name.
pub data BadChallenge { message: Text, has_impossible_move: Bool = false }

// Keeping every dance would take megabytes for each answer, so this keeps only the challenge's.
// `leader` is the first routine in the standings, which dances again if a sheet is drawn.
pub type Judged { pub readonly contest: Contest, challenge: Performance, leader: read Source }

// The first source is the challenge, and the rest are its answers.
pub fn judge_sources(sources: [Source]) -> Judged {
  require sources.size > 0

  challenge = dance_challenge(sources[0])
  answers =
    sources[1..].map(answer => Entry { name: answer.name, outcome: outcome_of(answer.bytes) })
  contest = judge(sources[0].name, challenge.score, answers)
  Judged { leader: sources[contest.standings[0].position], contest, challenge }
}

fn dance_challenge(source: Source) -> Performance {
  name = source.name
  challenge = attempt(source.bytes) catch e { fail BadChallenge { message: "{name}: {e.message}" } }
  if mishap_message(challenge) is some(message) {
    fail BadChallenge { message: "{name}: {message}", has_impossible_move: true }
  }

  if challenge.score.leaps == 0 {
    fail BadChallenge { message: "{name}: a challenge needs a leap" }
  }

  challenge
}

pub fn Judged.draw_sheet(self) -> Text {
  leader = attempt(@leader.bytes) catch _ {
    panic("the first in the standings was danced to its end")
  }

  draw_contest_sheet(@contest, @challenge, leader)
}
