import ./canvas { point }
import ./instants { instant_on }
import ./performance { perform }
import ./routine { parse }

test "a side view has the leap go right, and the head to the right of the tail" {
  leap = each("leap 3", "turn left, leap 4", "turn right, leap 4")
  dance = perform(parse("wheel left ".repeat(each(0..4)) + "rear, {leap}")).dance
  beat = dance.beats.size - 2
  head = dance.beats[beat].head
  view = clear_view(instant_on(dance, beat), head.facing)
  origin = Spot { x: 0, y: 0 }
  expect view.top_of(origin.toward(head.facing, 2)) == point(1, 0)
  expect view.top_of(origin.toward(head.spine, 2)).x > 0.5
}
