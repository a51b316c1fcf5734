// Chooses where each picture is seen from.
import ./flights { Camera }
import ./instants as moments { Instant }

// Stands on whichever side shows the boldest lion better.
pub fn stage_view(instants: [Instant]) -> Camera {
  right = Camera.oblique(:right)
  left = Camera.oblique(:left)
  if highest_priority(instants, left) > highest_priority(instants, right) { left } else { right }
}

fn highest_priority(instants: [Instant], view: Camera) -> (Int, F64, F64) {
  instants.map(instant => instant.priority(view)).max() else panic("a dance has an instant")
}
