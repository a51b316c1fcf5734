// These tests run the real main on a simulated machine, with one routine. Its other tests are in
// overwrite.tests, judging.tests, move_limit.tests and pole_limit.tests.
import server/scenarios { CommandResult, read_file, run_command, write_file }
import ./routine { parse }

// The machine starts with one routine, in the file `in`.
pub fn with_tool(scene: fn()) {
  scenarios.run(main, autostart: false, files: [("in", "leap, leap\n")], scene)
}

test "the drawing is printed or saved, and the score goes to standard error" with scenarios {
  with_tool(() => {
    score = "2 leaps over 2 different gaps, 2.0 m in all, on 4 poles\n"
    printed = run_command("in")
    expect printed.exit_code == 0 and printed.stderr == score
    expect printed.stdout.starts_with("<svg ") and printed.stdout.ends_with("</svg>\n")
    expect run_command("", input: "leap leap") == printed
    expect run_command("in -o out.svg") == CommandResult { stderr: score }
    expect read_file("out.svg") == printed.stdout
  })
}

test "an impossible move still gives a drawing, and exits with 1" with scenarios {
  with_tool(() => {
    result = run_command("", input: "leap\nleap 4")
    expect result.exit_code == 1 and result.stdout.ends_with("</svg>\n")
    expect result.stderr == """
      1 leap over 1 gap, 1.0 m in all, on 3 poles
      poles: line 2: Beat 2: leap 4 would put the dancers 3.0 m apart, and the costume allows 2.5 m.

      """
  })
}

test "the drawing is the routine's own sheet, and a refusal names its line" with scenarios {
  with_tool(() => {
    text = "# round and back\nrepeat 3 \{\n  turn left\n\n  leap 3\n}\nrear"
    result = run_command("", input: text)
    expect result.stdout == draw_sheet(perform(parse(text)))
    expect result.exit_code == 1 and result.stderr.contains("poles: line 5: Beat 4: leap 3 would")
  })
}

test "a refusal's line is counted across comments and every kind of line end" with scenarios {
  with_tool(() => {
    text = "# warm up\rREAR\r\nLeap, 3 # bold\rturn left,, turn LEFT\rleap 3\r"
    expect run_command("-o sheet.svg", input: text) == CommandResult {
      exit_code: 1,
      stderr: """
        1 leap over 1 gap, 1.5 m in all, on 4 poles
        poles: line 5: Beat 5: leap 3 would carry the head back over the tail, and turn the costume inside out.

        """,
    }
  })
}

test "of two repeats, the one that's left open is reported" with scenarios {
  with_tool(() => {
    write_file("r.lion", "step\n  repeat 2 \{\n    leap, repeat 3 \{ rear }\n")
    expect run_command("r.lion") == CommandResult {
      exit_code: 2,
      stderr: "poles: line 2, column 3: this `repeat` has no `}`\n",
    }
  })
}

test "a routine that can't be read gives no drawing, and exits with 2" with scenarios {
  with_tool(() => {
    expect run_command("x")
      == CommandResult { exit_code: 2, stderr: "poles: \"x\": no such file or folder\n" }
    expect run_command("-o out.svg", input: "step\nturn") == CommandResult {
      exit_code: 2,
      stderr: "poles: line 2, column 5: `turn` needs `left` or `right`\n",
    }

    expect read_file("out.svg") is none

    write_file("binary", [u8(255)])
    expect run_command("binary")
      == CommandResult { exit_code: 2, stderr: "poles: the routine isn't UTF-8 text\n" }
  })
}

test "a drawing that can't be saved exits with 3" with scenarios {
  with_tool(() => { expect run_command("in -o nowhere/out.svg").exit_code == 3 })
}

test "the help teaches the words" with scenarios {
  with_tool(() => {
    expect run_command("--help").stdout.contains("wheel left|right")
  })
}

test "without a challenge, there's only one routine" with scenarios {
  with_tool(() => {
    expect run_command("in in") == CommandResult {
      exit_code: 2,
      stderr: "poles: too many arguments for [ROUTINE]: expected at most 1 (see --help)\n",
    }
  })
}
