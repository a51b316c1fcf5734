import ./performance { perform }
import ./routine { parse }

fn sheet_of(text: Str) -> Text { draw_sheet(perform(parse(text))) }

// The marks from the start of one of the page's groups to the start of the next.
fn part_of(svg: Str, class: Str, next_class: Str) -> Text {
  rest = svg.cut_text("class='{class}'").1 else panic("there's no {class}")
  rest.cut_text("class='{next_class}'").0
}

test "the stage has each pole, each flight and each measured gap" {
  stage = part_of(sheet_of("leap 3, step, rear"), "stage", "studies")
  expect stage.count("class='pole'") == 6
  expect stage.count("class='arc'") == 4
  expect stage.count("class='lion'") == 1
  expect stage.count("aria-label='1.5 m'") == 1
}

test "an impossible move is crossed out, and raises no pole" {
  svg = sheet_of("leap, leap {each(4, 4_294_967_295)}, leap")
  stage = part_of(svg, "stage", "studies")
  expect stage.count("class='refused'") == 1 and stage.count("class='pole'") == 3
  expect part_of(svg, "studies", "plan").contains("aria-label='both dancers hold their poles'")
}

test "the stop's study gives the true length of a leap that's drawn shorter" {
  expect part_of(sheet_of("leap 98"), "studies", "plan").contains("aria-label='50.0 m'")
}

table Spoken  | words: Str {
  step        | "step"
  short_leap  | "leap 2"
  long_leap   | "leap 3"
  side_leap   | "turn right leap 4 turn left"
  turn        | "turn left"
  wheel_left  | "wheel left"
  wheel_right | "wheel right"
  rear        | "rear"
}

test "any routine's sheet shows as many poles as it scores" (spoken: List<Spoken>) {
  performance = perform(parse(spoken.map(word => word.words).join(" ")))
  svg = draw_sheet(performance)
  stage = part_of(svg, "stage", "studies")
  poles = performance.dance.poles.size
  expect stage.count("class='pole'") == poles
  expect part_of(svg, "plan", "margin").count("class='pole'") == poles
  expect part_of(svg, "score", "note").contains("aria-label='{poles} poles'")
  expect stage.contains("class='lion'")
  expect stage.contains("class='refused'") == (performance.mishap is not none)
  expect svg.contains("class='note'") == (performance.mishap is not none)
}

test "poles less than a pixel apart are all on the plan" {
  svg = sheet_of("repeat 69 \{ turn right, leap 4, turn left } step")
  expect part_of(svg, "plan", "margin").count("class='pole'") == 142
}
