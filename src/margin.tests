import ./performance { perform }
import ./routine { parse }

fn margin_of(text: Str) -> Text {
  var canvas = Canvas.new()
  draw_margin(edit canvas, perform(parse(text)))
  canvas.svg(1, 1, "")
}

// All the writing, joined by spaces.
fn writing_on(svg: Str) -> Text {
  svg.split_text("aria-label='").list()[1..].map(rest => rest.cut('\'').0).join(" ")
}

fn strokes_in(svg: Str, class: Str) -> Int {
  rest = svg.cut_text("class='{class}'").1 else panic("there's no {class}")
  rest.cut_text("</g>").0.count("<path")
}

test "the margin has the routine, the tally, the score and a challenge" {
  svg = margin_of("repeat 3 \{ leap 3 rear }")
  expect writing_on(svg)
    == "the routine repeat 3 \{ leap 3, rear } leaps: 3 poles: 8 3 leaps 8 poles "
      + "your turn Can you fit the same 3 leaps over 3 different gaps, 4.5 m in all, "
      + "onto fewer than 8 poles?"
  expect strokes_in(svg, "tally-leaps") == 3 and strokes_in(svg, "tally-poles") == 8
}

test "a note takes the challenge's place after an impossible move" {
  expect writing_on(margin_of("leap 4")).ends_with(
    "0 leaps 2 poles the dance stops here "
      + "Beat 1: leap 4 would put the dancers 3.0 m apart, and the costume allows 2.5 m."
  )
}

test "a tally that runs out of room says how many are left" {
  svg = margin_of("repeat 57 \{ leap }")
  expect strokes_in(svg, "tally-leaps") == 50
  expect writing_on(svg).contains("leaps: 57 and 7 more poles: 59 and 9 more")
}

test "a long routine is cut short, but its refused move is always shown" {
  expect writing_on(margin_of("rear\n".repeat(40)))
    .contains("routine {"rear ".repeat(15)}... leaps")
  expect writing_on(margin_of("rear\n".repeat(40) + "leap 7\nstep"))
    .contains("routine ... {"rear ".repeat(14)}leap 7 ... leaps")
}
