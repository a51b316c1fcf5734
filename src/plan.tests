import ./performance { perform }
import ./routine { parse }

test "landings are counted for both dancers" {
  landings = count_landings(perform(parse("leap, rear, leap, turn left")).dance)
  expect [0, 2, 4, 6].map(x => landings.get(Spot { x, y: 0 }))
    == [some(1), some(2), some(2), some(1)]
  expect landings.size == 4
}

test "a small plan's poles stand where the paper's lines cross" {
  spots = [Spot { x: 0, y: 0 }, Spot { x: 5, y: -5 }]
  camera = from_above(spots, Box { left: 63, top: 861, right: 360, bottom: 1120 })
  expect spots.map(spot => camera.top_of(spot)) == [point(120, 900), point(320, 1100)]
}
