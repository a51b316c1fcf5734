import ./floor { Spot }
import ./performance { perform }
import ./routine { parse }

fn studied_beats(text: Str) -> List<Int> {
  boldest_of_each_kind(distinct_instants(perform(parse(text)).dance), 3)
    .map(instant => instant.beat)
}

test "the studies show different moves, in the order of the dance" {
  expect studied_beats("rear, step, leap 3, leap 3, leap 3, step, leap 2") == [1, 4, 7]
}

test "a routine of one move shows its start, its middle and its end" {
  expect studied_beats("repeat 5 \{ leap }") == [1, 2, 6]
  expect studied_beats("") == [0]
}

test "a side view has the leap go right, and the head to the right of the tail" {
  spine = each(Heading.all)
  across = each(spine, turned(spine, :left), turned(spine, :right))
  view = side_view(spine, across)
  origin = Spot { x: 0, y: 0 }
  expect view.top_of(origin.toward(across, 2)) == point(1, 0)
  expect view.top_of(origin.toward(spine, 2)).x > 0.5
}
