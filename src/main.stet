// poles [ROUTINE] [-o SHEET.svg]
import cli
import io
import system
import ./attempt { attempt, mishap_message }
import ./performance { perform }
import ./routine
import ./sheet { draw_sheet }

// Draws a lion dance on poles as an SVG. The fewest poles wins.
//
// A routine is written in these words:
//   step               one square ahead
//   leap N             N squares ahead, or 2 if N is left out
//   turn left|right    face another way, on the same poles
//   wheel left|right   swing the whole lion a quarter circle
//   rear               rise on one leg
//   repeat N { ... }   dance the words inside N times
data Options {
  routine: cli.FileOrDash?,  // the routine to dance, or else standard input
  out: cli.FileOrDash?,      // save the drawing here, and don't print it
}

Options is cli.Cli { routine as "ROUTINE", out as "-o --out FILE" }

const impossible_move: u8 = 1
const bad_input: u8 = 2
const lost_output: u8 = 3

fn report(exit_code: u8, message: Str) -> u8 {
  io.report(exit_code, "poles: {system.unquoted_line(message)}")
}

// The routine as it was read, and the file or named pipe that it was read from, if that's known.
data Source { bytes: List<u8>, file: io.Stat? }

fn read_source(path: Path?) -> Source {
  if path is some(named) {
    return Source { bytes: io.reader(named).read_all(), file: io.stat(named) }
  }

  redirected = io.open_stdin() else return Source { bytes: io.read_stdin(), file: none }
  Source { bytes: redirected.read_all(), file: redirected.stat() }
}

fn would_overwrite(source: Source, out: Path?) -> Bool {
  path = out else return false
  output = io.stat(path) else return false
  if source.file is some(input) {
    if input.is_same_file(output) { return true }
    if input.kind is :file { return false }
  }

  // A pipe hides where the routine came from, so any file that holds a routine might be its own.
  output.kind is :file and holds_routine(io.read(path))
}

fn holds_routine(contents: [u8]) -> Bool {
  text = contents.utf8() else return false
  _ = routine.parse(text) catch _ { return false }
  not text.is_blank()
}

fn main() -> u8 {
  // Nothing is written until the check has said that it won't replace the routine.
  claim before io.save_or_print(path, _) { would_overwrite(_, path) returned false }
  claim never uses files except [read_source, would_overwrite, io.save_or_print]

  // A routine that's too long gets no drawing and no score.
  claim before io.save_or_print(_, _) { perform returned _ }
  claim before io.print_error(_) { perform returned _ }

  options = cli.read<Options>("poles") catch e { return cli.report(e) }
  source = read_source(options.routine?.path()) catch e { return report(bad_input, "{e}") }
  performance = attempt(source.bytes) catch e { return report(bad_input, e.message) }

  out = options.out?.path()
  is_same = would_overwrite(source, out) catch e { return report(lost_output, "{e}") }
  if is_same {
    return report(bad_input, "the drawing would overwrite the routine")
  }

  svg = draw_sheet(performance)
  io.save_or_print(out, add => add(svg)) catch e {
    return report(lost_output, "the drawing wasn't written: {e}")
  }

  io.print_error(performance.score.summary())
  message = mishap_message(performance) else return 0
  report(impossible_move, message)
}
