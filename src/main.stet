// poles [ROUTINE] [-o SHEET.svg]
import cli
import io
import system
import ./performance { perform }
import ./routine
import ./sheet { draw_sheet }

// Draws a lion dance on poles as an SVG. The fewest poles wins.
//
// A routine is written in these words:
//   step               one square ahead
//   leap N             N squares ahead, or 2 if N is left out
//   turn left|right    face another way, on the same poles
//   wheel left|right   swing the whole lion a quarter circle
//   rear               rise on one leg
//   repeat N { ... }   dance the words inside N times
data Options {
  routine: cli.FileOrDash?,  // the routine to dance, or else standard input
  out: cli.FileOrDash?,      // save the drawing here, and don't print it
}

Options is cli.Cli { routine as "ROUTINE", out as "-o --out FILE" }

const impossible_move: u8 = 1
const bad_input: u8 = 2
const lost_output: u8 = 3

fn report(exit_code: u8, message: Str) -> u8 {
  io.report(exit_code, "poles: {system.unquoted_line(message)}")
}

fn would_overwrite_routine(options: Options) -> Bool {
  options.routine?.path() is some(input)
    and options.out?.path() is some(output)
    and io.is_same_file(input, output)
}

fn main() -> u8 {
  options = cli.read<Options>("poles") catch e { return cli.report(e) }
  bytes = io.reader_or_stdin(options.routine?.path()).read_all() catch e {
    return report(bad_input, "{e}")
  }

  text = bytes.utf8() else return report(bad_input, "the routine isn't UTF-8 text")
  parsed = routine.parse(text) catch e {
    return report(bad_input, "line {e.line}, column {e.column}: {e.message}")
  }

  is_same = would_overwrite_routine(options) catch e { return report(lost_output, "{e}") }
  if is_same {
    return report(bad_input, "the drawing would overwrite the routine")
  }

  performance = perform(parsed)
  svg = draw_sheet(performance)
  io.save_or_print(options.out?.path(), add => add(svg)) catch e {
    return report(lost_output, "the drawing wasn't written: {e}")
  }

  io.print_error(performance.score.summary())
  mishap = performance.mishap else return 0
  report(
    impossible_move,
    "line {performance.routine.cues[mishap.cue].line}: {mishap.explanation()}",
  )
}
