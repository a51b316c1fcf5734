// poles [ROUTINE] [--poles N] [-o SHEET.svg]
// poles --against CHALLENGE ANSWER... [-o SHEET.svg]
import cli
import io
import system
import ./attempt { attempt, mishap_message, outcome_of }
import ./contest { Entry, judge }
import ./dance { PoleLimit }
import ./performance { perform }
import ./routine
import ./sheet { draw_contest_sheet, draw_sheet }
import ./standings { escaped, standings_text }

// Draws a lion dance on poles as an SVG. The fewest poles wins.
//
// A routine is written in these words:
//   step               one square ahead
//   leap N             N squares ahead, or 2 if N is left out
//   turn left|right    face another way, on the same poles
//   wheel left|right   swing the whole lion a quarter circle
//   rear               rise on one leg
//   repeat N { ... }   dance the words inside N times
//
// In a contest, each ROUTINE is a file, and there's a drawing only with -o. None may be `-`.
data Options {
  routines: List<cli.FileOrDash>,  // the routine to dance, or else standard input
  poles: PoleLimit?,  // dance on N poles at most, counting the opening two, but not in a contest
  against: cli.File?,  // judge each ROUTINE as an answer to this one, and print the standings
  out: cli.FileOrDash?,  // save the drawing here, and don't print it
}

Options is cli.Cli {
  routines as "ROUTINE",
  poles as "--poles N",
  against as "--against CHALLENGE",
  out as "-o --out FILE"
}

const impossible_move: u8 = 1
const bad_input: u8 = 2
const lost_output: u8 = 3

fn report(exit_code: u8, message: Str) -> u8 {
  io.report(exit_code, system.unquoted_line(escaped("poles: {message}")))
}

// The routine as it was read, and the file or named pipe that it was read from, if that's known.
data Source { bytes: List<u8>, file: io.Stat? }

fn read_source(path: Path?) -> Source {
  if path is some(named) {
    return Source { bytes: io.reader(named).read_all(), file: io.stat(named) }
  }

  redirected = io.open_stdin() else return Source { bytes: io.read_stdin(), file: none }
  Source { bytes: redirected.read_all(), file: redirected.stat() }
}

fn would_overwrite(sources: [Source], out: Path?) -> Bool {
  // Whatever the sources are, a file is given up only after it's been read and holds no routine.
  claim if succeeds and not result and out is some(path) {
    any io.stat(path: asked) returned found {
      asked == path
        and if found?.kind is some(:file) {
          any io.read(path: opened) returned contents {
            opened == path and holds_routine(contents) returned false
          }
        }
    }
  }

  path = out else return false
  output = io.stat(path) else return false
  if sources.any(source => source.file is some(input) and input.is_same_file(output)) {
    return true
  }

  // Reading a pipe or a device could wait, or use up what's in it.
  if output.kind is not :file { return false }
  contents = io.read(path)
  if holds_routine(contents) { return true }

  // A pipe hides where an answer came from, so one with a mistake is known only by its bytes.
  not contents.trim().is_empty()
    and sources.any(source => source.file?.kind is not some(:file) and source.bytes == contents)
}

fn holds_routine(contents: [u8]) -> Bool {
  text = contents.utf8() else return false
  _ = routine.parse(text) catch _ { return false }
  not text.is_blank()
}

// Returns the exit code if the drawing wasn't written, after saying why.
fn write_drawing(sources: [Source], out: Path?, draw: fn() -> Text) -> u8? {
  claim before io.save_or_print(path, _) { would_overwrite(sources, path) returned false }

  is_same = would_overwrite(sources, out) catch e { return report(lost_output, "{e}") }
  if is_same {
    return report(bad_input, "the drawing would overwrite the routine")
  }

  svg = draw()
  io.save_or_print(out, add => add(svg)) catch e {
    return report(lost_output, "the drawing wasn't written: {e}")
  }

  none
}

fn dance_alone(path: Path?, pole_limit: PoleLimit?, out: Path?) -> u8 {
  source = read_source(path) catch e { return report(bad_input, "{e}") }
  performance = attempt(source.bytes, pole_limit) catch e { return report(bad_input, e.message) }
  if write_drawing([source], out, () => draw_sheet(performance)) is some(code) { return code }

  io.print_error(performance.score.summary())
  message = mishap_message(performance) else return 0
  report(impossible_move, message)
}

// The first file is the challenge, and the rest are its answers.
fn hold_contest(files: [cli.File], out: Path?) -> u8 {
  // The check against overwriting is given as many routines as were named, placed or not.
  claim before write_drawing(checked, _, _) { checked.size == files.size }

  sources = files.map(file => read_source(file.path())) catch e { return report(bad_input, "{e}") }

  name = files[0].text()
  challenge = attempt(sources[0].bytes) catch e { return report(bad_input, "{name}: {e.message}") }
  if mishap_message(challenge) is some(message) {
    return report(impossible_move, "{name}: {message}")
  }

  if challenge.score.leaps == 0 { return report(bad_input, "{name}: a challenge needs a leap") }

  answers = List.filled_by(files.size - 1, at => {
    Entry { name: files[at + 1].text(), outcome: outcome_of(sources[at + 1].bytes) }
  })

  contest = judge(name, challenge.score, answers)
  if out is not none {
    // Keeping every dance would take megabytes for each answer, so the leader dances again.
    leader = attempt(sources[contest.standings[0].position].bytes) catch _ {
      panic("the first in the standings was danced to its end")
    }

    if write_drawing(sources, out, () => draw_contest_sheet(contest, challenge, leader))
        is some(code) {
      return code
    }
  }

  io.write_stdout(standings_text(contest)) catch e {
    return report(lost_output, "the standings weren't written: {e}")
  }

  0
}

fn misuse(message: LogLine) -> u8 { cli.report(cli.invalid("poles", message)) }

fn main() -> u8 {
  // Nothing is written until the check has said that it won't replace a routine.
  claim before io.save_or_print(path, _) { would_overwrite(_, path) returned false }
  claim never uses files except [read_source, would_overwrite, io.save_or_print]

  // A routine that's too long gets no drawing and no score.
  claim before io.save_or_print(_, _) { perform returned _ }
  claim before io.print_error(_) { perform returned _ }

  options = cli.read<Options>("poles") catch e { return cli.report(e) }
  out = options.out?.path()
  challenge = options.against else {
    if options.routines.size > 1 {
      return misuse("too many arguments for [ROUTINE]: expected at most 1")
    }

    return dance_alone(options.routines.first()?.path(), options.poles, out)
  }

  if options.poles is not none { return misuse("--poles can't be used with --against") }
  if options.routines.is_empty() { return misuse("a contest needs an answer") }
  answers = options.routines.filter_map(answer => answer.file())
  if answers.size < options.routines.size or (options.out is not none and out is none) {
    return misuse("a contest can't use `-` for a file")
  }

  hold_contest([challenge] + answers, out)
}
