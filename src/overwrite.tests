// These tests run the real main with `-o`. test/run.sh tries links, pipes and redirections too.
import server/scenarios { CommandResult, read_file, run_command, write_file }
import ./judging { dee, expect_standings }
import ./main { with_tool }
import ./model { Sample, forest, text_of, thrifty }

const refusal = CommandResult {
  exit_code: 2,
  stderr: "poles: the drawing would overwrite the routine\n",
}

test "the drawing never replaces the routine" with scenarios {
  with_tool(() => {
    expect run_command("in -o in") == refusal
    expect read_file("in") == "leap, leap\n"
  })
}

test "the drawing doesn't replace a routine that came through a pipe" with scenarios {
  with_tool(() => {
    result = run_command("-o in", input: "leap, leap\n")
    expect read_file("in") == "leap, leap\n"
    expect result.exit_code == 2
  })
}

// What's piped needn't be the file's own text, as after `head r |` or `sed s/3/2/ r |`.
test "whatever is piped in, a routine is kept" (kept: Sample, piped: Sample) with scenarios {
  with_tool(() => {
    text = "# mine\n{text_of(kept.moves())}"
    write_file("kept", text)
    result = run_command("-o kept", input: each(text, text_of(piped.moves())))
    expect read_file("kept") == text
    expect result.exit_code == 2
  })
}

test "a routine that's too long is kept like any other" with scenarios {
  with_tool(() => {
    write_file("long", "repeat 10001 \{ step }")
    expect run_command("-o long", input: "leap") == refusal
    expect read_file("long") == "repeat 10001 \{ step }"
  })
}

test "a file of comments alone is a routine, and is kept" with scenarios {
  with_tool(() => {
    write_file("ideas.lion", "# leap 3, some day\n")
    expect run_command("ideas.lion -o sheet.svg")
      == CommandResult { stderr: "no leaps, on 2 poles\n" }
    expect run_command("-o ideas.lion", input: "leap\n") == refusal
    expect read_file("ideas.lion") == "# leap 3, some day\n"
  })
}

test "a contest's sheet replaces none of its routines, even one that's out" with scenarios {
  with_tool(() => {
    files: List<(Str, Str)> = [("fell", "leap 2, leap 4\n"), ("typo", "lep 3\n")]
    for (name, text) in files { write_file(name, text) }
    arguments = each("in fell typo -o in", "in fell typo -o fell", "in in typo -o ./typo")
    expect run_command("--against {arguments}", input: "leap") == refusal
    expect read_file("in") == "leap, leap\n"
    for (name, text) in files { expect read_file(name) == text }
  })
}

test "an answer isn't taken for the sheet when the sheet's name is forgotten" with scenarios {
  with_tool(() => {
    routines: List<(Str, Str)> = [("c.lion", forest), ("ann.lion", thrifty), ("bo.lion", dee)]
    for (name, text) in routines { write_file(name, text) }
    result = run_command(each("--against c.lion -o ann.lion bo.lion", "bo.lion -o ann.lion"))
    expect read_file("ann.lion") == thrifty
    expect result == refusal
    expect_standings(routines, """
      to beat: 8 leaps over 8 different gaps, 12.0 m in all, on 24 poles
      1. ann.lion: 11 poles
      2. bo.lion: 12 poles
      3. c.lion: 24 poles (the challenge)
      winner: ann.lion
      """)
  })
}

// Each way to ask for a drawing, alone or in a contest, and whether or not the dance ends well.
fn any_run() -> Text {
  write_file("fell", "leap 4")
  each("in", "fell", "in --poles 2", "", "-", "--against in in", "--against in fell")
}

test "no run replaces a routine, whether or not it reads it" (kept: Sample) with scenarios {
  with_tool(() => {
    text = each("# mine\n", "\u{feff},\r\n", "REPEAT 10001 \{ rear }\n") + text_of(kept.moves())
    write_file("kept", text)
    expect run_command("{any_run()} -o kept", input: "rear") == refusal
    expect read_file("kept") == text
  })
}

test "a piped routine's drawing replaces a file that holds no routine" with scenarios {
  with_tool(() => {
    write_file("out", each("".bytes, "\n".bytes, "<svg/>".bytes, "leap year".bytes, [u8(255)][..]))
    expect run_command("-o out", input: "leap").exit_code == 0
    expect read_file("out") == run_command("", input: "leap").stdout
  })
}

test "any run replaces an old sheet, a blank file or one with a mistake" with scenarios {
  with_tool(() => {
    write_file("out", each(run_command("", input: "step").stdout, "", " \n", "leap year"))
    arguments = any_run()
    expect run_command("{arguments} -o out", input: "rear")
      == run_command("{arguments} -o new", input: "rear")
    expect read_file("out") == read_file("new")
  })
}
