// These tests run the real main with `--against`.
import shlex
import server/scenarios { CommandResult, read_file, run_command, write_file }
import ./main { with_tool }
import ./model { Sample, forest, text_of, thrifty }
import ./scene { plates_in }
import ./viewer { read_svg, texts_in }

const bo: Str = "leap 3, leap 2, leap 3, turn left, leap 4, wheel left, wheel left, leap 4, turn right, leap 3, leap 2, leap 3\n"
const cy: Str = "repeat 5 \{ leap 3 } turn left, leap 3, turn left, turn left, leap 3\n"
pub const dee: Str = "repeat 4 \{ leap 3 } wheel left, wheel left, repeat 4 \{ leap 3 }\n"

// Saves the routines, and judges the rest against the first.
fn run_contest(routines: [(Str, Str)], options: Str = "") -> CommandResult {
  for (name, text) in routines { write_file(name, text) }
  run_command("--against {shlex.join(routines.map(((name, _)) => name))} {options}")
}

pub fn expect_standings(routines: [(Str, Str)], standings: Str) {
  expect run_contest(routines, each("", "-o sheet.svg"))
    == CommandResult { stdout: "{standings}\n" }
}

test "answers that tie for the fewest poles all win" with scenarios {
  with_tool(() => {
    routines: List<(Str, Str)> = [
      ("forest.lion", forest),
      ("cy.lion", cy),
      ("ann.lion", thrifty),
      ("bo.lion", bo),
    ]
    expect_standings(routines, """
      to beat: 8 leaps over 8 different gaps, 12.0 m in all, on 24 poles
      1. ann.lion: 11 poles
      1. bo.lion: 11 poles
      3. forest.lion: 24 poles (the challenge)
      out. cy.lion: leaps 7, not 8; gaps 6, not 8; length 10.5 m, not 12.0 m
      winners: ann.lion, bo.lion
      """)
  })
}

test "a file that's named twice is entered twice, even the challenge's" with scenarios {
  with_tool(() => {
    challenge: (Str, Str) = ("c.lion", "step, leap\n")
    answer: (Str, Str) = ("a.lion", "leap\n")
    expect_standings([challenge, answer, challenge, answer], """
      to beat: 1 leap over 1 gap, 1.0 m in all, on 5 poles
      1. a.lion: 3 poles
      1. a.lion: 3 poles
      3. c.lion: 5 poles (the challenge)
      3. c.lion: 5 poles
      winners: a.lion, a.lion
      """)
  })
}

test "the challenge stands if it's only equalled" with scenarios {
  with_tool(() => {
    routines: List<(Str, Str)> = [("thrifty.lion", thrifty), ("dee.lion", dee), ("bo.lion", bo)]
    expect_standings(routines, """
      to beat: 8 leaps over 8 different gaps, 12.0 m in all, on 11 poles
      1. thrifty.lion: 11 poles (the challenge)
      1. bo.lion: 11 poles
      3. dee.lion: 12 poles
      the challenge stands
      """)
  })
}

test "an answer that can't be danced to its end is out, with its own message" with scenarios {
  with_tool(() => {
    routines: List<(Str, Str)> = [
      ("forest.lion", forest),
      ("fell.lion", "{thrifty}leap 4\n"),
      ("typo.lion", "hop\n"),
      ("Zoë & <Co>.lion", dee),
      ("long.lion", "repeat 10001 \{ rear }\n"),
      ("empty.lion", ""),
    ]
    expect_standings(routines, """
      to beat: 8 leaps over 8 different gaps, 12.0 m in all, on 24 poles
      1. Zoë & <Co>.lion: 12 poles
      2. forest.lion: 24 poles (the challenge)
      out. fell.lion: line 9: Beat 15: leap 4 would put the dancers 3.0 m apart, and the costume allows 2.5 m.
      out. typo.lion: line 1, column 1: expected step, leap, turn, wheel, rear or repeat, but found `hop`
      out. long.lion: the routine is too long: a dance may have 10,000 moves at most
      out. empty.lion: leaps 0, not 8; gaps 0, not 8; length 0.0 m, not 12.0 m
      winner: Zoë & <Co>.lion
      """)
  })
}

test "an answer with other daring is out, with just the measures that differ" with scenarios {
  with_tool(() => {
    routines: List<(Str, Str)> = [
      ("c.lion", "leap 3, leap 3\n"),
      ("bolder.lion", "turn left, leap 4, leap 4\n"),
      ("again.lion", "turn left, leap 3, turn left, turn left, leap 3\n"),
      ("more.lion", "leap, leap, leap\n"),
    ]
    expect_standings(routines, """
      to beat: 2 leaps over 2 different gaps, 3.0 m in all, on 6 poles
      1. c.lion: 6 poles (the challenge)
      out. bolder.lion: length 4.0 m, not 3.0 m
      out. again.lion: gaps 1, not 2
      out. more.lion: leaps 3, not 2; gaps 3, not 2
      the challenge stands
      """)
  })
}

test "the move limit is for each routine in a contest" with scenarios {
  with_tool(() => {
    routines: List<(Str, Str)> = [
      ("c.lion", "repeat 5000 \{ leap, step }\n"),
      ("a.lion", "repeat 5000 \{ rear, leap }\n"),
    ]
    expect_standings(routines, """
      to beat: 5,000 leaps over 5,000 different gaps, 5000.0 m in all, on 15,002 poles
      1. a.lion: 5,002 poles
      2. c.lion: 15,002 poles (the challenge)
      winner: a.lion
      """)
  })
}

test "an answer that isn't UTF-8 is out" with scenarios {
  with_tool(() => {
    write_file("binary", [u8(255)])
    expect run_command("--against in binary").stdout.lines()[2]
      == "out. binary: the routine isn't UTF-8 text"
  })
}

// The line is checked against what the same file gives alone, and not against the model.
test "an answer scores as it does alone" (sample: Sample) with scenarios {
  with_tool(() => {
    write_file("a", "leap\n{text_of(sample.moves())}")
    alone = run_command("a")
    said = alone.stderr.lines()
    if alone.exit_code == 0 {
      poles = said[0].cut_text(", on ").1 else panic("the score has no poles")
      expect run_command("--against a in a").stdout.starts_with("to beat: {said[0]}\n")
      expect run_command("--against a in a").stdout.contains(". a: {poles}\n")
    } else {
      expect run_command("--against in a").stdout.lines()[2]
        == "out. a: {said[1].trim_prefix("poles: ")}"
    }
  })
}

// Most of these have a later fault too, which mustn't be the one that's reported.
test "the first fault stops a contest, with no standings and no sheet" with scenarios {
  with_tool(() => {
    files: List<(Str, Str)> = [
      ("fell", "leap 2, leap 4\n"),
      ("fell-at-once", "leap 4\n"),
      ("typo", "lep 3\n"),
      ("long", "repeat 10001 \{ leap }"),
      ("ti\tmid", "step"),
    ]

    for (name, text) in files { write_file(name, text) }
    too_far = "leap 4 would put the dancers 3.0 m apart, and the costume allows 2.5 m."
    (arguments, exit_code, message) = each(
      ("fell -o new", 2, "a contest needs an answer (see --help)"),
      ("fell in - -o new", 2, "a contest can't use `-` for a file (see --help)"),
      ("fell in -o -", 2, "a contest can't use `-` for a file (see --help)"),
      (
        "- in -o new",
        2,
        "--against: - isn't accepted in place of a file. For a file with that name, write ./- (see --help)",
      ),
      ("fell in missing -o new", 2, "\"missing\": no such file or folder"),
      ("missing in -o new", 2, "\"missing\": no such file or folder"),
      ("fell in -o new", 1, "fell: line 1: Beat 2: {too_far}"),
      ("fell-at-once in -o in", 1, "fell-at-once: line 1: Beat 1: {too_far}"),
      (
        "typo in -o in",
        2,
        "typo: line 1, column 1: expected step, leap, turn, wheel, rear or repeat, but found `lep`",
      ),
      ("long in -o in", 2, "long: the routine is too long: a dance may have 10,000 moves at most"),
      ("'ti\tmid' in -o in", 2, "ti\\x09mid: a challenge needs a leap"),
    )

    result = run_command("--against {arguments}", input: "leap")
    expect result.exit_code == exit_code and result.stdout == ""
    expect result.stderr == "poles: {message}\n"
    expect read_file("new") is none and read_file("in") == "leap, leap\n"
    for (name, text) in files { expect read_file(name) == text }
  })
}

test "a challenge needs a leap, whatever else it dares" with scenarios {
  with_tool(() => {
    expect run_contest([("timid.lion", "step, rear, wheel left\n"), ("a.lion", "leap\n")])
      == CommandResult { exit_code: 2, stderr: "poles: timid.lion: a challenge needs a leap\n" }
  })
}

test "a contest whose sheet can't be saved has no standings, and exits with 3" with scenarios {
  with_tool(() => {
    write_file("c.lion", "step, leap\n")
    write_file("a.lion", "leap\n")
    result = run_command("--against {each("in in", "c.lion a.lion")} -o nowhere/out.svg")
    expect result.exit_code == 3 and result.stdout == ""
    expect result.stderr.starts_with("poles: the drawing wasn't written: ")
  })
}

test "a contest's sheet is the study of the first in the standings" with scenarios {
  with_tool(() => {
    _ = run_contest([("forest", forest), ("cy", cy), ("bo", bo), ("ann", thrifty)], "-o sheet.svg")
    some(svg) = read_file("sheet.svg") else panic("there's no sheet")
    expect svg.contains(
      "<title>bo: 8 leaps over 8 different gaps, 12.0 m in all, on 11 poles</title>"
    )
    expect texts_in(read_svg(svg)).has("13 poles saved")

    // Its stage is the one that it has alone, and not that of another routine with the same score.
    plates = [svg, run_command("bo").stdout].map(text => plates_in(read_svg(text).group("stage")))
    expect plates[0] == plates[1]
  })
}

test "a contest can't be given a number of poles" with scenarios {
  with_tool(() => {
    routines: List<(Str, Str)> = [("forest.lion", forest), ("thrifty.lion", thrifty)]
    expect run_contest(routines, each("--poles 30", "--poles 30 -o new")) == CommandResult {
      exit_code: 2,
      stderr: "poles: --poles can't be used with --against (see --help)\n",
    }

    expect read_file("new") is none
  })
}
