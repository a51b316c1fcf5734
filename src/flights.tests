import ./performance { perform }
import ./routine { parse }

test "a flight that's flown again is listed once, and standing still isn't listed" {
  dance = perform(parse("rear, repeat 40 \{ wheel left }")).dance
  expect distinct_flights(dance).size == 8
}

test "a flight leaves one pole, rises, and lands on the other" {
  flight = flight_on(perform(parse("leap 3")).dance, 2, :tail)
  camera = Camera.oblique(:right)
  expect camera.along(flight, 0) == point(0, 0) and camera.along(flight, 1) == point(1.5, 0)
  expect camera.along(flight, 0.5).y < -0.4
}

test "a fitted camera keeps the scene inside the frame" {
  scene = Box { left: 0, top: -1, right: 10, bottom: 1 }
  camera =
    Camera.oblique(:right).fitted(scene, Box { left: 100, top: 0, right: 300, bottom: 100 }, 50)
  expect camera.top_of(Spot { x: 0, y: 0 }) == point(100, 50)
  expect camera.top_of(Spot { x: 20, y: 0 }) == point(300, 50)
}

test "only poles that share a pixel are drawn as one, and only in a vast dance" {
  spots = List.filled_by(10_002, x => Spot { x, y: 0 })
  camera = Camera.oblique(:right)
  expect camera.visible_spots(spots).size == 5001
  expect camera.visible_spots(spots[..10_000]).size == 10_000
  expect Camera { ..camera, east: point(2, 0) }.visible_spots(spots) == spots
}

// Two rows of poles, with many to a pixel along each.
const distant = Camera { origin: point(0, 0), east: point(0.1, 0), north: point(0, 9), scale: 1 }
fn two_rows() -> List<Spot> { List.filled_by(10_002, n => Spot { x: n / 2, y: n % 2 }) }
fn is_same_place(a: Spot, b: Spot) -> Bool { (distant.top_of(a) - distant.top_of(b)).length() < 1 }

test "in a vast dance, each pole is within a pixel of one that's drawn" {
  spots = two_rows()
  visible = distant.visible_spots(spots)
  expect visible.size == 502 and Set.of(spots).has_all(Set.of(visible))
  expect spots.all(spot => visible.any(drawn => is_same_place(drawn, spot)))
}

test "in a vast dance, flights are drawn as one only if one dancer flies them between the same pixels" {
  var flights = List<Flight>()
  for x in 0..1251 {
    for role in Role.all {
      for (from, to) in [(0, 1), (1, 0), (0, 2), (2, 1)] {
        flights.push(Flight { role, move: :step, from: Spot { x, y: from }, to: Spot { x, y: to } })
      }
    }
  }

  visible = distant.visible_flights(flights)
  expect visible.size == 63 * 8
  expect flights.all(
    flight => visible.any(
      drawn => drawn.role == flight.role
        and is_same_place(drawn.from, flight.from)
        and is_same_place(drawn.to, flight.to)
    )
  )
  expect distant.visible_flights(flights[..10_000]) == flights[..10_000]
}
