// The dancers' paths through the air, and the cameras that put them on the page.
import ./canvas { Box, Point, point }
import ./dance { Dance }
import ./floor { Heading, Side, Spot, metres_per_square, turned }
import ./moves { Move, Role }

// One dancer's part in one beat. `from` and `to` are the same if the dancer stays on a pole.
pub data Flight { role: Role, move: Move?, from: Spot, to: Spot }

pub fn flight_on(dance: Dance, beat: Int, role: Role) -> Flight {
  before = dance.beats[max(beat - 1, 0)]
  after = dance.beats[beat]
  match role {
    :head => Flight { role, move: after.head_move, from: before.head.spot, to: after.head.spot }
    :tail => Flight { role, move: after.tail_move, from: before.tail.spot, to: after.tail.spot }
  }
}

// Each flight from one pole to another, once, in the order that they were first flown.
pub fn distinct_flights(dance: Dance) -> List<Flight> {
  var flights = Set<Flight>()
  for beat in 1..dance.beats.size {
    for role in Role.all {
      flight = flight_on(dance, beat, role)
      if flight.from != flight.to { flights.add(flight) }
    }
  }

  flights.keys()
}

pub fn Flight.is_leap(self) -> Bool { @move is some(:leap(_)) }
pub fn Flight.metres(self) -> F64 { @from.metres_to(@to) }

// Metres above the poles, as `progress` goes from 0 to 1.
fn Flight.height(self, progress: F64) -> F64 {
  // The tail flies lower, which also keeps two arcs over one gap apart.
  steepness = if @is_leap() { 0.38 } else { 0.26 }
  peak = @metres() * steepness * if @role is :tail { 0.75 } else { 1 }
  peak * 4 * progress * (1 - progress)
}

// `origin` is the top of a pole at (0, 0). `east` and `north` are how far a metre that way moves a
// point on the page, and a metre upward moves it by `scale`.
pub data Camera { origin: Point, east: Point, north: Point, scale: F64 }

// How far a metre of the floor's depth goes across the page, so that no pole hides the one behind.
fn lean_toward(side: Side) -> F64 {
  if side is :right { 0.58 } else { -0.58 }
}

// Looks from the south and above, with the floor's far side leaning toward `lean`.
pub fn Camera.oblique(lean: Side) -> Camera {
  Camera {
    origin: point(0, 0),
    east: point(1, 0),
    north: point(lean_toward(lean), -0.36),
    scale: 1,
  }
}

// Looks from lower down, and sees `across` go from left to right.
pub fn Camera.side_on(across: Heading, lean: Side) -> Camera {
  away = turned(across, :left)
  depth = point(lean_toward(lean), -0.24)
  Camera {
    origin: point(0, 0),
    east: point(F64(across.dx), 0) + depth * F64(away.dx),
    north: point(F64(across.dy), 0) + depth * F64(away.dy),
    scale: 1,
  }
}

// Enlarges the floor, and not what stands on it.
pub fn Camera.spread(self, times: F64) -> Camera {
  Camera { ..self, east: @east * times, north: @north * times }
}

pub fn Camera.top_of(self, spot: Spot) -> Point {
  @origin + (@east * F64(spot.x) + @north * F64(spot.y)) * metres_per_square
}

pub fn Camera.along(self, flight: Flight, progress: F64) -> Point {
  @top_of(flight.from).mix(@top_of(flight.to), progress)
    - point(0, flight.height(progress) * @scale)
}

// Up to this many poles or flights, each is drawn, for anyone who zooms in. Beyond it, those that
// fall on the same pixel are drawn once, so that the page's area limits the file's size.
const most_drawn_in_full = 10_000

pub fn Camera.visible_spots(self, spots: [Spot]) -> List<Spot> {
  if spots.size <= most_drawn_in_full { return spots }
  Map.of(spots, spot => (@pixel_of(spot), spot)).values()
}

pub fn Camera.visible_flights(self, flights: [Flight]) -> List<Flight> {
  if flights.size <= most_drawn_in_full { return flights }
  Map
    .of(flights, flight => ((flight.role, @pixel_of(flight.from), @pixel_of(flight.to)), flight))
    .values()
}

fn Camera.pixel_of(self, spot: Spot) -> (Int, Int) {
  top = @top_of(spot)
  (top.x.to_int_clamped(), top.y.to_int_clamped())
}

// Zooms and pans so that what this camera shows in `scene` is centered in `frame`.
pub fn Camera.fitted(self, scene: Box, frame: Box, max_zoom: F64) -> Camera {
  zoom = min(max_zoom, min(frame.width() / scene.width(), frame.height() / scene.height()))
  Camera {
    origin: frame.center() + (@origin - scene.center()) * zoom,
    east: @east * zoom,
    north: @north * zoom,
    scale: @scale * zoom,
  }
}
