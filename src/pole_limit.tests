// These tests run the real main with `--poles`.
import server/scenarios { CommandResult, read_file, run_command, write_file }
import ./dance { PoleLimit }
import ./main { with_tool }
import ./model { FewPoles, Sample, forest, model, text_of, thrifty }
import ./performance { perform }
import ./routine { parse }
import ./sheet { draw_sheet }
import ./viewer { read_svg }

test "the lion dances until its poles run out" with scenarios {
  with_tool(() => {
    (text, poles, score, note) = each(
      (
        forest,
        10,
        "3 leaps over 3 different gaps, 4.5 m in all, on 10 poles",
        "line 4: Beat 6: wheel left would need more than 10 poles.",
      ),
      (
        "rear, turn left, step\n",
        2,
        "no leaps, on 2 poles",
        "line 1: Beat 3: step would need more than 2 poles.",
      ),
      (
        "step, turn left, turn left, step, step\n",
        4,
        "no leaps, on 4 poles",
        "line 1: Beat 5: step would need more than 4 poles.",
      ),
      (
        "leap 3, leap 4\n",
        4,
        "1 leap over 1 gap, 1.5 m in all, on 4 poles",
        "line 1: Beat 2: leap 4 would put the dancers 3.0 m apart, and the costume allows 2.5 m.",
      ),
      (
        "repeat 20000 \{ leap }\n",
        21,
        "19 leaps over 19 different gaps, 19.0 m in all, on 21 poles",
        "line 1: Beat 20: leap 2 would need more than 21 poles.",
      ),
    )

    write_file("r", text)
    expect run_command("r --poles {poles} -o sheet.svg")
      == CommandResult { exit_code: 1, stderr: "{score}\npoles: {note}\n" }
    expect read_file("sheet.svg") == draw_sheet(perform(parse(text), PoleLimit.of(poles)))
  })
}

test "a routine may use every one of its poles" with scenarios {
  with_tool(() => {
    (text, poles, score) = each(
      (thrifty, 11, "8 leaps over 8 different gaps, 12.0 m in all, on 11 poles\n"),
      (
        "turn left repeat 9 \{ leap 4, turn left, turn left }\n",
        4,
        "9 leaps over 1 gap, 18.0 m in all, on 4 poles\n",
      ),
    )

    write_file("r", text)
    expect run_command("r --poles {poles} -o sheet.svg") == CommandResult { stderr: score }
  })
}

test "a routine that fits on its poles gives what it does without the option" (sample: Sample)
    with scenarios {
  with_tool(() => {
    write_file("r", text_of(sample.moves()))
    poles = each(model(sample.moves()).poles().size, 4_294_967_295)
    expect run_command("r --poles {poles}") == run_command("r")
  })
}

test "no more poles are drawn than were given" (sample: Sample, poles: FewPoles) with scenarios {
  with_tool(() => {
    sheet = read_svg(run_command("--poles {poles}", input: text_of(sample.moves())).stdout)
    for picture in ["stage", "plan"] {
      expect 2 <= sheet.group(picture).groups("pole").size <= poles
    }
  })
}

test "the number of poles is a whole number from 2 to 4,294,967,295" with scenarios {
  with_tool(() => {
    poles =
      each("1", "0", "-3", "4294967296", "99999999999999999999", "2.5", "1e3", "ten", "''", "")
    result = run_command("in -o new --poles {poles}")
    expect result.exit_code == 2 and result.stdout == "" and read_file("new") is none
    expect result.stderr.starts_with("poles: ") and result.stderr.contains("--poles")
  })
}

test "the help shows --poles" with scenarios {
  with_tool(() => { expect run_command("--help").stdout.contains("--poles N") })
}
