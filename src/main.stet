// poles [ROUTINE] [--poles N] [-o SHEET.svg]
// poles --against CHALLENGE ANSWER... [-o SHEET.svg]
import cli
import io
import ./attempt { attempt, mishap_message }
import ./dance { PoleLimit }
import ./escaping { escaped_message }
import ./judging { judge_sources }
import ./overwrite { would_overwrite }
import ./performance { perform }
import ./sheet { draw_sheet }
import ./source { Source, read_source }
import ./standings { standings_text }

// Draws a lion dance on poles as an SVG. The fewest poles wins.
//
// A routine is written in these words:
//   step               one square ahead
//   leap N             N squares ahead, or 2 if N is left out
//   turn left|right    face another way, on the same poles
//   wheel left|right   swing the whole lion a quarter circle
//   rear               rise on one leg
//   repeat N { ... }   dance the words inside N times
//
// In a contest, each ROUTINE is a file, and there's a drawing only with -o. None may be `-`.
data Options {
  routines: List<cli.FileOrDash>,  // the routine to dance, or else standard input
  poles: PoleLimit?,  // dance on N poles at most, counting the opening two, but not in a contest
  against: cli.File?,  // judge each ROUTINE as an answer to this one, and print the standings
  out: cli.FileOrDash?,  // save the drawing here, and don't print it
}

Options is cli.Cli {
  routines as "ROUTINE",
  poles as "--poles N",
  against as "--against CHALLENGE",
  out as "-o --out FILE"
}

const impossible_move: u8 = 1
const bad_input: u8 = 2
const lost_output: u8 = 3

fn report(exit_code: u8, message: Str) -> u8 {
  io.report(exit_code, escaped_message("poles: {message}"))
}

// Returns the exit code if the drawing wasn't written, after saying why.
fn write_drawing(sources: [Source], out: Path?, draw: fn() -> Text) -> u8? {
  claim before io.save_or_print(path, _) { would_overwrite(sources, path) returned false }

  would_lose_routine = would_overwrite(sources, out) catch e { return report(lost_output, "{e}") }
  if would_lose_routine {
    return report(bad_input, "the drawing would overwrite the routine")
  }

  svg = draw()
  io.save_or_print(out, add => add(svg)) catch e {
    return report(lost_output, "the drawing wasn't written: {e}")
  }

  none
}

fn dance_alone(file: cli.File?, pole_limit: PoleLimit?, out: Path?) -> u8 {
  source = read_source(file) catch e { return report(bad_input, "{e}") }
  performance = attempt(source.bytes, pole_limit) catch e { return report(bad_input, e.message) }
  if write_drawing([source], out, () => draw_sheet(performance)) is some(code) { return code }

  io.print_error(performance.score.summary())
  message = mishap_message(performance) else return 0
  report(impossible_move, message)
}

// The first file is the challenge, and the rest are its answers.
fn hold_contest(files: [cli.File], out: Path?) -> u8 {
  // The check against overwriting is given as many routines as were named, placed or not.
  claim before write_drawing(checked, _, _) { checked.size == files.size }

  sources = files.map(file => read_source(file)) catch e { return report(bad_input, "{e}") }
  judged = judge_sources(sources) catch e {
    return report(if e.has_impossible_move { impossible_move } else { bad_input }, e.message)
  }

  if out is not none and write_drawing(sources, out, () => judged.draw_sheet()) is some(code) {
    return code
  }

  io.write_stdout(standings_text(judged.contest)) catch e {
    return report(lost_output, "the standings weren't written: {e}")
  }

  0
}

fn misuse(message: LogLine) -> u8 { cli.report(cli.invalid("poles", message)) }

fn main() -> u8 {
  // Nothing is written until the check has said that it won't replace a routine.
  claim before io.save_or_print(path, _) { would_overwrite(_, path) returned false }
  claim never uses files except [read_source, would_overwrite, io.save_or_print]

  // A routine that's too long gets no drawing and no score.
  claim before io.save_or_print(_, _) { perform returned _ }
  claim before io.print_error(_) { perform returned _ }

  options = cli.read<Options>("poles") catch e { return cli.report(e) }
  out = options.out?.path()
  challenge = options.against else {
    if options.routines.size > 1 {
      return misuse("too many arguments for [ROUTINE]: expected at most 1")
    }

    return dance_alone(options.routines.first()?.file(), options.poles, out)
  }

  if options.poles is not none { return misuse("--poles can't be used with --against") }
  if options.routines.is_empty() { return misuse("a contest needs an answer") }
  answers = options.routines.filter_map(answer => answer.file())
  if answers.size < options.routines.size or (options.out is not none and out is none) {
    return misuse("a contest can't use `-` for a file")
  }

  hold_contest([challenge] + answers, out)
}
