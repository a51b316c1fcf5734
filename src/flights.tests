import ./performance { perform }
import ./routine { parse }

test "a flight that's flown again is listed once, and standing still isn't listed" {
  dance = perform(parse("rear, repeat 40 \{ wheel left }")).dance
  expect distinct_flights(dance).size == 8
}

test "a flight leaves one pole, rises, and lands on the other" {
  flight = flight_on(perform(parse("leap 3")).dance, 2, :tail)
  camera = Camera.oblique(:right)
  expect camera.along(flight, 0) == point(0, 0) and camera.along(flight, 1) == point(1.5, 0)
  expect camera.along(flight, 0.5).y < -0.4
}

test "a fitted camera keeps the scene inside the frame" {
  scene = Box { left: 0, top: -1, right: 10, bottom: 1 }
  camera =
    Camera.oblique(:right).fitted(scene, Box { left: 100, top: 0, right: 300, bottom: 100 }, 50)
  expect camera.top_of(Spot { x: 0, y: 0 }) == point(100, 50)
  expect camera.top_of(Spot { x: 20, y: 0 }) == point(300, 50)
}

test "only poles that share a pixel are drawn as one, and only in a vast dance" {
  spots = List.filled_by(10_002, x => Spot { x, y: 0 })
  camera = Camera.oblique(:right)
  expect camera.visible_spots(spots).size == 5001
  expect camera.visible_spots(spots[..10_000]).size == 10_000
  expect Camera { ..camera, east: point(2, 0) }.visible_spots(spots) == spots
}
