// These tests run the real main on a simulated machine.
import server/scenarios { CommandResult, read_file, run_command, write_file }
import ./model { FewPoles, Sample, forest, is_too_long, model, text_of, thrifty }
import ./moves { Move }
import ./routine { parse }
import ./viewer { read_svg }

pub fn with_tool(scene: fn()) {
  scenarios.run(main, autostart: false, files: [("in", "leap, leap\n")], scene)
}

test "the drawing is printed or saved, and the score goes to standard error" with scenarios {
  with_tool(() => {
    score = "2 leaps over 2 different gaps, 2.0 m in all, on 4 poles\n"
    printed = run_command("in")
    expect printed.exit_code == 0 and printed.stderr == score
    expect printed.stdout.starts_with("<svg ") and printed.stdout.ends_with("</svg>\n")
    expect run_command("", input: "leap leap") == printed
    expect run_command("in -o out.svg") == CommandResult { stderr: score }
    expect read_file("out.svg") == printed.stdout
  })
}

test "an impossible move still gives a drawing, and exits with 1" with scenarios {
  with_tool(() => {
    result = run_command("", input: "leap\nleap 4")
    expect result.exit_code == 1 and result.stdout.ends_with("</svg>\n")
    expect result.stderr == """
      1 leap over 1 gap, 1.0 m in all, on 3 poles
      poles: line 2: Beat 2: leap 4 would put the dancers 3.0 m apart, and the costume allows 2.5 m.

      """
  })
}

test "the drawing is the routine's own sheet, and a refusal names its line" with scenarios {
  with_tool(() => {
    text = "# round and back\nrepeat 3 \{\n  turn left\n\n  leap 3\n}\nrear"
    result = run_command("", input: text)
    expect result.stdout == draw_sheet(perform(parse(text)))
    expect result.exit_code == 1 and result.stderr.contains("poles: line 5: Beat 4: leap 3 would")
  })
}

test "a refusal's line is counted across comments and every kind of line end" with scenarios {
  with_tool(() => {
    text = "# warm up\rREAR\r\nLeap, 3 # bold\rturn left,, turn LEFT\rleap 3\r"
    expect run_command("-o sheet.svg", input: text) == CommandResult {
      exit_code: 1,
      stderr: """
        1 leap over 1 gap, 1.5 m in all, on 4 poles
        poles: line 5: Beat 5: leap 3 would carry the head back over the tail, and turn the costume inside out.

        """,
    }
  })
}

test "of two repeats, the one that's left open is reported" with scenarios {
  with_tool(() => {
    write_file("r.lion", "step\n  repeat 2 \{\n    leap, repeat 3 \{ rear }\n")
    expect run_command("r.lion") == CommandResult {
      exit_code: 2,
      stderr: "poles: line 2, column 3: this `repeat` has no `}`\n",
    }
  })
}

test "a routine that can't be read gives no drawing, and exits with 2" with scenarios {
  with_tool(() => {
    expect run_command("x")
      == CommandResult { exit_code: 2, stderr: "poles: \"x\": no such file or folder\n" }
    expect run_command("-o out.svg", input: "step\nturn") == CommandResult {
      exit_code: 2,
      stderr: "poles: line 2, column 5: `turn` needs `left` or `right`\n",
    }

    expect read_file("out.svg") is none

    write_file("binary", [u8(255)])
    expect run_command("binary")
      == CommandResult { exit_code: 2, stderr: "poles: the routine isn't UTF-8 text\n" }
  })
}

const too_long: Str = "poles: the routine is too long: a dance may have 10,000 moves at most\n"

test "a routine of more than 10,000 moves is refused" with scenarios {
  with_tool(() => {
    write_file("long", "repeat 100 \{ repeat 100 \{ rear } } turn left\n")
    result = run_command("long")
    expect result.exit_code == 2
    expect result.stderr == too_long and result.stdout == ""
  })
}

// The rears put the sample's last moves, and so any impossible one, on either side of the limit.
test "a routine is too long just when it would dance a 10,001st move" (sample: Sample)
    with scenarios {
  with_tool(() => {
    ending = sample.moves()
    rears = each(10_000, 10_001, 10_002, 10_003) - ending.size
    moves = List.filled(rears, Move.rear) + ending
    write_file("long", "repeat {rears} \{ rear }\n{text_of(ending)}")
    result = run_command("long -o out.svg")
    if is_too_long(moves) {
      expect result == CommandResult { exit_code: 2, stderr: too_long }
      expect read_file("out.svg") is none
    } else {
      tracks = model(moves)
      expect result.exit_code == if tracks.stop is none { 0 } else { 1 }
      expect result.stderr.lines()[0] == tracks.score().summary()
      expect result.stderr.contains("Beat {tracks.danced.size + 1}: ") == (tracks.stop is not none)
      expect read_file("out.svg") is some(svg) and svg.ends_with("</svg>\n")
    }
  })
}

test "a runaway routine is refused, and its file is neither made nor changed" with scenarios {
  with_tool(() => {
    text = each(
      "repeat 1000 \{ repeat 1000 \{ repeat 1000 \{ step } } }\n",
      "repeat 10001 \{ step }\n",
      "repeat 10000 \{ rear } leap 4\n",
    )

    write_file("long", text)
    arguments = each("long", "long -o new", "long -o in", "long -o long", "-o in", "-o nowhere/new")
    expect run_command(arguments, input: text) == CommandResult { exit_code: 2, stderr: too_long }
    expect read_file("new") is none and read_file("in") == "leap, leap\n"
    expect read_file("long") == text
  })
}

test "an impossible move within the limit ends the dance, however long the routine is"
    with scenarios {
  with_tool(() => {
    (text, note) = each(
      ("repeat 9999 \{ rear } leap 4", "Beat 10000: leap 4 would put the dancers 3.0 m apart"),
      ("repeat 9000000000000000000 \{ leap, turn left }", "Beat 5: leap 2 would land the head"),
    )

    result = run_command("", input: text)
    expect result.exit_code == 1 and result.stderr.contains(note)
    expect result.stdout.ends_with("</svg>\n")
  })
}

test "a count too large for an Int is still a count" with scenarios {
  with_tool(() => {
    result = run_command("-o out.svg", input: "repeat 10000000000000000000 \{ leap, turn left }")
    expect result.exit_code == 1
      and result.stderr.ends_with(
        "line 1: Beat 5: leap 2 would land the head on the pole where the tail stands. "
          + "One pole, one dancer.\n"
      )

    expect read_file("out.svg") is some(svg) and svg.ends_with("</svg>\n")
    expect run_command("", input: "repeat 1{"0".repeat(60)} \{ rear }")
      == CommandResult { exit_code: 2, stderr: too_long }
    expect run_command("", input: "repeat {"0".repeat(25)} \{ rear }") == CommandResult {
      exit_code: 2,
      stderr: "poles: line 1, column 8: `repeat` needs a count, as in `repeat 3 \{ leap }`\n",
    }
  })
}

test "a mistake is reported first, even after too many moves" with scenarios {
  with_tool(() => {
    expect run_command("", input: "repeat 10001 \{ step }\nturn") == CommandResult {
      exit_code: 2,
      stderr: "poles: line 2, column 5: `turn` needs `left` or `right`\n",
    }
  })
}

test "a drawing that can't be saved exits with 3" with scenarios {
  with_tool(() => { expect run_command("in -o nowhere/out.svg").exit_code == 3 })
}

test "the help teaches the words" with scenarios {
  with_tool(() => {
    expect run_command("--help").stdout.contains("wheel left|right")
  })
}

test "without a challenge, there's only one routine" with scenarios {
  with_tool(() => {
    expect run_command("in in") == CommandResult {
      exit_code: 2,
      stderr: "poles: too many arguments for [ROUTINE]: expected at most 1 (see --help)\n",
    }
  })
}

test "the lion dances until its poles run out" with scenarios {
  with_tool(() => {
    (text, poles, score, note) = each(
      (
        forest,
        10,
        "3 leaps over 3 different gaps, 4.5 m in all, on 10 poles",
        "line 4: Beat 6: wheel left would need more than 10 poles.",
      ),
      (
        "rear, turn left, step\n",
        2,
        "no leaps, on 2 poles",
        "line 1: Beat 3: step would need more than 2 poles.",
      ),
      (
        "step, turn left, turn left, step, step\n",
        4,
        "no leaps, on 4 poles",
        "line 1: Beat 5: step would need more than 4 poles.",
      ),
      (
        "leap 3, leap 4\n",
        4,
        "1 leap over 1 gap, 1.5 m in all, on 4 poles",
        "line 1: Beat 2: leap 4 would put the dancers 3.0 m apart, and the costume allows 2.5 m.",
      ),
      (
        "repeat 20000 \{ leap }\n",
        21,
        "19 leaps over 19 different gaps, 19.0 m in all, on 21 poles",
        "line 1: Beat 20: leap 2 would need more than 21 poles.",
      ),
    )

    write_file("r", text)
    expect run_command("r --poles {poles} -o sheet.svg")
      == CommandResult { exit_code: 1, stderr: "{score}\npoles: {note}\n" }
    expect read_file("sheet.svg") == draw_sheet(perform(parse(text), PoleLimit.of(poles)))
  })
}

test "a routine may use every one of its poles" with scenarios {
  with_tool(() => {
    (text, poles, score) = each(
      (thrifty, 11, "8 leaps over 8 different gaps, 12.0 m in all, on 11 poles\n"),
      (
        "turn left repeat 9 \{ leap 4, turn left, turn left }\n",
        4,
        "9 leaps over 1 gap, 18.0 m in all, on 4 poles\n",
      ),
    )

    write_file("r", text)
    expect run_command("r --poles {poles} -o sheet.svg") == CommandResult { stderr: score }
  })
}

test "a routine that fits on its poles gives what it does without the option" (sample: Sample)
    with scenarios {
  with_tool(() => {
    write_file("r", text_of(sample.moves()))
    poles = each(model(sample.moves()).poles().size, 4_294_967_295)
    expect run_command("r --poles {poles}") == run_command("r")
  })
}

test "no more poles are drawn than were given" (sample: Sample, poles: FewPoles) with scenarios {
  with_tool(() => {
    sheet = read_svg(run_command("--poles {poles}", input: text_of(sample.moves())).stdout)
    for picture in ["stage", "plan"] {
      expect 2 <= sheet.group(picture).groups("pole").size <= poles
    }
  })
}

test "poles can run out on the 10,000th move, but a 10,001st is too long" with scenarios {
  with_tool(() => {
    expect run_command("--poles 2 -o out.svg", input: "repeat 9999 \{ rear } step, step")
      == CommandResult {
        exit_code: 1,
        stderr: "no leaps, on 2 poles\npoles: line 1: Beat 10000: step would need more than 2 poles.\n",
      }

    expect run_command("--poles 2", input: "repeat 10000 \{ rear } step")
      == CommandResult { exit_code: 2, stderr: too_long }
  })
}

test "the number of poles is a whole number from 2 to 4,294,967,295" with scenarios {
  with_tool(() => {
    poles =
      each("1", "0", "-3", "4294967296", "99999999999999999999", "2.5", "1e3", "ten", "''", "")
    result = run_command("in -o new --poles {poles}")
    expect result.exit_code == 2 and result.stdout == "" and read_file("new") is none
    expect result.stderr.starts_with("poles: ") and result.stderr.contains("--poles")
  })
}

test "the help shows --poles" with scenarios {
  with_tool(() => { expect run_command("--help").stdout.contains("--poles N") })
}
