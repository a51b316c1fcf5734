// Dances a routine from its file's bytes, and words what goes wrong. A routine is treated the same
// whether it's alone or in a contest.
import ./contest { Outcome }
import ./dance { PoleLimit, max_moves }
import ./performance { Performance, TooLong, perform }
import ./routine

// The routine isn't UTF-8, has a mistake or is too long, and so has no dance at all.
pub data Rejected { message: Text }

pub fn attempt(source: [u8], pole_limit: PoleLimit? = none) -> Performance {
  text = source.utf8() else fail Rejected { message: "the routine isn't UTF-8 text" }
  parsed = routine.parse(text) catch e {
    fail Rejected { message: "line {e.line}, column {e.column}: {e.message}" }
  }

  perform(parsed, pole_limit) catch TooLong(_) {
    limit = "a dance may have {max_moves.with_commas()} moves at most"
    fail Rejected { message: "the routine is too long: {limit}" }
  }
}

// Why the dance stopped before the routine's end, if it did.
pub fn mishap_message(performance: Performance) -> Text? {
  mishap = try performance.mishap
  "line {performance.routine.cues[mishap.cue].line}: {mishap.explanation()}"
}

// A dance that stopped early has a score too, but a contest mustn't count it.
pub fn outcome_of(source: [u8]) -> Outcome {
  performance = attempt(source) catch e { return :stopped(e.message) }
  if mishap_message(performance) is some(message) { return :stopped(message) }
  :finished(performance.score)
}

expect attempt([u8(255)]) fails Rejected { message: "the routine isn't UTF-8 text" }
expect mishap_message(attempt("leap 3")) is none

expect mishap_message(attempt("rear\nleap 4")) is some(note)
  and note.starts_with("line 2: Beat 2: ")
