// The impossible move, drawn in red as far as the spot where no pole rose.
import ./canvas { Box, Canvas, Pen, Point, curve, point, polyline, red_pen }
import ./dance { Beat, Dance }
import ./flights { Camera, Flight }
import ./performance { Mishap }

const longest_drawn_leap = 6

pub fn refused_flight(dance: Dance, mishap: Mishap) -> Flight {
  Beat { head, tail, .. } = dance.last_beat()

  // If the head has a pole to land on, it's the tail that lacks one.
  if mishap.refusal.fault is :out_of_poles(_) and dance.poles.has(mishap.refusal.landing) {
    landing = tail.after(mishap.move, :tail).spot
    return Flight { role: :tail, move: mishap.move, from: tail.spot, to: landing }
  }

  // A wildly long leap is drawn shorter, so that it doesn't shrink the rest of the page.
  is_too_long = mishap.move is :leap(squares) and squares > longest_drawn_leap
  to = if is_too_long {
    head.spot.toward(head.facing, longest_drawn_leap)
  } else {
    mishap.refusal.landing
  }

  Flight { role: :head, move: mishap.move, from: head.spot, to }
}

pub fn refused_bounds(camera: Camera, flight: Flight) -> Box {
  Box.around([0.0, 0.5, 1.0].map(progress => camera.along(flight, progress)))
    .grown(0.25 * camera.scale)
}

fn cross_reach(camera: Camera) -> F64 { max(0.13 * camera.scale, 7) }

pub fn cross_box(camera: Camera, flight: Flight) -> Box {
  Box.around([camera.top_of(flight.to)]).grown(cross_reach(camera))
}

pub fn draw_refused(edit canvas: Canvas, camera: Camera, flight: Flight) {
  canvas.group("refused", (edit inner) => {
    arc = List.filled_by(9, n => camera.along(flight, F64(n) / 8))
    inner.stroke(curve(arc), Pen { ..red_pen, dashes: "2 7" })
    draw_cross(edit inner, camera.top_of(flight.to), cross_reach(camera))
  })
}

fn draw_cross(edit canvas: Canvas, center: Point, reach: F64) {
  for arm in [point(reach, reach), point(reach, -reach)] {
    canvas.stroke(polyline([center - arm, center + arm]), Pen { ..red_pen, width: 3.6 })
  }
}
