import ./performance { perform }
import ./routine { parse }

fn sheet_of(text: Str) -> Text { draw_sheet(perform(parse(text))) }

// The marks from the start of one of the page's groups to the start of the next.
fn part_of(svg: Str, class: Str, next_class: Str) -> Text {
  rest = svg.cut_text("class='{class}'").1 else panic("there's no {class}")
  rest.cut_text("class='{next_class}'").0
}

test "the stage has each pole, each flight and each measured gap" {
  stage = part_of(sheet_of("leap 3, step, rear"), "stage", "studies")
  expect stage.count("class='pole'") == 6
  expect stage.count("class='arc'") == 4
  expect stage.count("class='lion'") == 1
  expect stage.count("aria-label='1.5 m'") == 1
}
