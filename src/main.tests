// These tests run the real main on a simulated machine.
import server/scenarios { CommandResult, read_file, run_command, write_file }
import ./model { Sample, is_too_long, model, text_of }
import ./moves { Move }

fn with_tool(scene: fn()) {
  scenarios.run(main, autostart: false, files: [("in", "leap, leap\n")], scene)
}

test "the drawing is printed or saved, and the score goes to standard error" with scenarios {
  with_tool(() => {
    score = "2 leaps over 2 different gaps, 2.0 m in all, on 4 poles\n"
    printed = run_command("in")
    expect printed.exit_code == 0 and printed.stderr == score
    expect printed.stdout.starts_with("<svg ") and printed.stdout.ends_with("</svg>\n")
    expect run_command("", input: "leap leap") == printed
    expect run_command("in -o out.svg") == CommandResult { stderr: score }
    expect read_file("out.svg") == printed.stdout
  })
}

test "an impossible move still gives a drawing, and exits with 1" with scenarios {
  with_tool(() => {
    result = run_command("", input: "leap\nleap 4")
    expect result.exit_code == 1 and result.stdout.ends_with("</svg>\n")
    expect result.stderr == """
      1 leap over 1 gap, 1.0 m in all, on 3 poles
      poles: line 2: Beat 2: leap 4 would put the dancers 3.0 m apart, and the costume allows 2.5 m.

      """
  })
}

test "the drawing is the routine's own sheet, and a refusal names its line" with scenarios {
  with_tool(() => {
    text = "# round and back\nrepeat 3 \{\n  turn left\n\n  leap 3\n}\nrear"
    result = run_command("", input: text)
    expect result.stdout == draw_sheet(perform(routine.parse(text)))
    expect result.exit_code == 1 and result.stderr.contains("poles: line 5: Beat 4: leap 3 would")
  })
}

test "a routine that can't be read gives no drawing, and exits with 2" with scenarios {
  with_tool(() => {
    expect run_command("x")
      == CommandResult { exit_code: 2, stderr: "poles: \"x\": no such file or folder\n" }
    expect run_command("-o out.svg", input: "step\nturn") == CommandResult {
      exit_code: 2,
      stderr: "poles: line 2, column 5: `turn` needs `left` or `right`\n",
    }

    expect read_file("out.svg") is none

    write_file("binary", [u8(255)])
    expect run_command("binary")
      == CommandResult { exit_code: 2, stderr: "poles: the routine isn't UTF-8 text\n" }
  })
}

const too_long: Str = "poles: the routine is too long: a dance may have 10,000 moves at most\n"

test "a routine of more than 10,000 moves is refused" with scenarios {
  with_tool(() => {
    write_file("long", "repeat 100 \{ repeat 100 \{ rear } } turn left\n")
    result = run_command("long")
    expect result.exit_code == 2
    expect result.stderr == too_long and result.stdout == ""
  })
}

// The rears put the sample's last moves, and so any impossible one, on either side of the limit.
test "a routine is too long just when it would dance a 10,001st move" (sample: Sample)
    with scenarios {
  with_tool(() => {
    ending = sample.moves()
    rears = each(10_000, 10_001, 10_002, 10_003) - ending.size
    moves = List.filled(rears, Move.rear) + ending
    write_file("long", "repeat {rears} \{ rear }\n{text_of(ending)}")
    result = run_command("long -o out.svg")
    if is_too_long(moves) {
      expect result == CommandResult { exit_code: 2, stderr: too_long }
      expect read_file("out.svg") is none
    } else {
      tracks = model(moves)
      expect result.exit_code == if tracks.stop is none { 0 } else { 1 }
      expect result.stderr.lines()[0] == tracks.score().summary()
      expect result.stderr.contains("Beat {tracks.danced.size + 1}: ") == (tracks.stop is not none)
      expect read_file("out.svg") is some(svg) and svg.ends_with("</svg>\n")
    }
  })
}

test "a runaway routine is refused, and its file is neither made nor changed" with scenarios {
  with_tool(() => {
    text = each(
      "repeat 1000 \{ repeat 1000 \{ repeat 1000 \{ step } } }\n",
      "repeat 10001 \{ step }\n",
      "repeat 10000 \{ rear } leap 4\n",
    )

    write_file("long", text)
    arguments = each("long", "long -o new", "long -o in", "long -o long", "-o in", "-o nowhere/new")
    expect run_command(arguments, input: text) == CommandResult { exit_code: 2, stderr: too_long }
    expect read_file("new") is none and read_file("in") == "leap, leap\n"
    expect read_file("long") == text
  })
}

test "an impossible move within the limit ends the dance, however long the routine is"
    with scenarios {
  with_tool(() => {
    (text, note) = each(
      ("repeat 9999 \{ rear } leap 4", "Beat 10000: leap 4 would put the dancers 3.0 m apart"),
      ("repeat 9000000000000000000 \{ leap, turn left }", "Beat 5: leap 2 would land the head"),
    )

    result = run_command("", input: text)
    expect result.exit_code == 1 and result.stderr.contains(note)
    expect result.stdout.ends_with("</svg>\n")
  })
}

test "a mistake is reported first, even after too many moves" with scenarios {
  with_tool(() => {
    expect run_command("", input: "repeat 10001 \{ step }\nturn") == CommandResult {
      exit_code: 2,
      stderr: "poles: line 2, column 5: `turn` needs `left` or `right`\n",
    }
  })
}

test "a routine that's too long is kept like any other" with scenarios {
  with_tool(() => {
    write_file("long", "repeat 10001 \{ step }")
    expect run_command("-o long", input: "leap")
      == CommandResult { exit_code: 2, stderr: "poles: the drawing would overwrite the routine\n" }
    expect read_file("long") == "repeat 10001 \{ step }"
  })
}

test "the drawing never replaces the routine" with scenarios {
  with_tool(() => {
    expect run_command("in -o in")
      == CommandResult { exit_code: 2, stderr: "poles: the drawing would overwrite the routine\n" }
    expect read_file("in") == "leap, leap\n"
  })
}

test "the drawing doesn't replace a routine that came through a pipe" with scenarios {
  with_tool(() => {
    result = run_command("-o in", input: "leap, leap\n")
    expect read_file("in") == "leap, leap\n"
    expect result.exit_code == 2
  })
}

// What's piped needn't be the file's own text, as after `head r |` or `sed s/3/2/ r |`.
test "whatever is piped in, a routine is kept" (kept: Sample, piped: Sample) with scenarios {
  with_tool(() => {
    text = "# mine\n{text_of(kept.moves())}"
    write_file("kept", text)
    result = run_command("-o kept", input: each(text, text_of(piped.moves())))
    expect read_file("kept") == text
    expect result.exit_code == 2
  })
}

test "a piped routine's drawing replaces a file that holds no routine" with scenarios {
  with_tool(() => {
    write_file("out", each("".bytes, "\n".bytes, "<svg/>".bytes, "leap year".bytes, [u8(255)][..]))
    expect run_command("-o out", input: "leap").exit_code == 0
    expect read_file("out") == run_command("", input: "leap").stdout
  })
}

test "a drawing that can't be saved exits with 3" with scenarios {
  with_tool(() => { expect run_command("in -o nowhere/out.svg").exit_code == 3 })
}

test "the help teaches the words" with scenarios {
  with_tool(() => {
    expect run_command("--help").stdout.contains("wheel left|right")
  })
}
