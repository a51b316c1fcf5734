// These tests run the real main on routines near the limit of 10,000 moves, and far past it.
import server/scenarios { CommandResult, read_file, run_command, write_file }
import ./main { with_tool }
import ./model { Sample, is_too_long, model, text_of }
import ./moves { Move }

const too_long: Str = "poles: the routine is too long: a dance may have 10,000 moves at most\n"

test "a routine of more than 10,000 moves is refused" with scenarios {
  with_tool(() => {
    write_file("long", "repeat 100 \{ repeat 100 \{ rear } } turn left\n")
    result = run_command("long")
    expect result.exit_code == 2
    expect result.stderr == too_long and result.stdout == ""
  })
}

// The rears put the sample's last moves, and so any impossible one, on either side of the limit.
test "a routine is too long just when it would dance a 10,001st move" (sample: Sample)
    with scenarios {
  with_tool(() => {
    ending = sample.moves()
    rears = each(10_000, 10_001, 10_002, 10_003) - ending.size
    moves = List.filled(rears, Move.rear) + ending
    write_file("long", "repeat {rears} \{ rear }\n{text_of(ending)}")
    result = run_command("long -o out.svg")
    if is_too_long(moves) {
      expect result == CommandResult { exit_code: 2, stderr: too_long }
      expect read_file("out.svg") is none
    } else {
      tracks = model(moves)
      expect result.exit_code == if tracks.stop is none { 0 } else { 1 }
      expect result.stderr.lines()[0] == tracks.score().summary()
      expect result.stderr.contains("Beat {tracks.danced.size + 1}: ") == (tracks.stop is not none)
      expect read_file("out.svg") is some(svg) and svg.ends_with("</svg>\n")
    }
  })
}

test "a runaway routine is refused, and its file is neither made nor changed" with scenarios {
  with_tool(() => {
    text = each(
      "repeat 1000 \{ repeat 1000 \{ repeat 1000 \{ step } } }\n",
      "repeat 10001 \{ step }\n",
      "repeat 10000 \{ rear } leap 4\n",
    )

    write_file("long", text)
    arguments = each("long", "long -o new", "long -o in", "long -o long", "-o in", "-o nowhere/new")
    expect run_command(arguments, input: text) == CommandResult { exit_code: 2, stderr: too_long }
    expect read_file("new") is none and read_file("in") == "leap, leap\n"
    expect read_file("long") == text
  })
}

test "an impossible move within the limit ends the dance, however long the routine is"
    with scenarios {
  with_tool(() => {
    (text, note) = each(
      ("repeat 9999 \{ rear } leap 4", "Beat 10000: leap 4 would put the dancers 3.0 m apart"),
      ("repeat 9000000000000000000 \{ leap, turn left }", "Beat 5: leap 2 would land the head"),
    )

    result = run_command("", input: text)
    expect result.exit_code == 1 and result.stderr.contains(note)
    expect result.stdout.ends_with("</svg>\n")
  })
}

test "a count too large for an Int is still a count" with scenarios {
  with_tool(() => {
    result = run_command("-o out.svg", input: "repeat 10000000000000000000 \{ leap, turn left }")
    expect result.exit_code == 1
      and result.stderr.ends_with(
        "line 1: Beat 5: leap 2 would land the head on the pole where the tail stands. "
          + "One pole, one dancer.\n"
      )

    expect read_file("out.svg") is some(svg) and svg.ends_with("</svg>\n")
    expect run_command("", input: "repeat 1{"0".repeat(60)} \{ rear }")
      == CommandResult { exit_code: 2, stderr: too_long }
    expect run_command("", input: "repeat {"0".repeat(25)} \{ rear }") == CommandResult {
      exit_code: 2,
      stderr: "poles: line 1, column 8: `repeat` needs a count, as in `repeat 3 \{ leap }`\n",
    }
  })
}

test "a mistake is reported first, even after too many moves" with scenarios {
  with_tool(() => {
    expect run_command("", input: "repeat 10001 \{ step }\nturn") == CommandResult {
      exit_code: 2,
      stderr: "poles: line 2, column 5: `turn` needs `left` or `right`\n",
    }
  })
}

test "poles can run out on the 10,000th move, but a 10,001st is too long" with scenarios {
  with_tool(() => {
    expect run_command("--poles 2 -o out.svg", input: "repeat 9999 \{ rear } step, step")
      == CommandResult {
        exit_code: 1,
        stderr: "no leaps, on 2 poles\npoles: line 1: Beat 10000: step would need more than 2 poles.\n",
      }

    expect run_command("--poles 2", input: "repeat 10000 \{ rear } step")
      == CommandResult { exit_code: 2, stderr: too_long }
  })
}
