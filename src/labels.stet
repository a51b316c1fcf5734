// Finds a place on the stage for each lion's label, which names its beat.
import ./canvas { Box, Canvas, pencil, point }
import ./flights { Camera }
import ./instants { Instant }
import ./lettering { text_box, text_width, write_centered }
import ./lion { Figure }

const label_size = 13.0

// Writing stays this many pixels from a lion or a cross.
pub const clearance = 2.0

// An instant that the stage does ink. Other writing has to stay out of `label` and `paint`.
pub data InkedInstant { instant: Instant, label: Box, paint: List<Box> }

// Labels don't shrink with their lions. So a candidate is left out if there's no room for its lion
// and its label, beside the earlier ones and theirs. The first always has room.
pub fn ink_those_with_room(
  candidates: [Instant],
  camera: Camera,
  crosses: [Box],
  frame: Box,
) -> List<InkedInstant> {
  var inked = List<InkedInstant>()
  for candidate in candidates {
    instants = inked.map(earlier => earlier.instant) + [candidate]
    if label_all(instants, camera, crosses, frame) is some(labelled) { inked = labelled }
  }

  inked
}

// Returns none if any label has no clear place, or would crowd another.
fn label_all(
  instants: [Instant],
  camera: Camera,
  crosses: [Box],
  frame: Box,
) -> List<InkedInstant>? {
  paints = instants.map(instant => {
    instant.figure(camera).paint_boxes().map(box => box.grown(clearance))
  })

  var inked = List<InkedInstant>()
  for at, instant in instants {
    below = paints[at] + crosses
    places = label_places(instant.figure(camera), label_text(instant), frame)
      .map(place => raised(place, below))
    label = try places.first_where(place => not paints.any(paint => place.overlaps_any(paint)))
    if inked.any(other => other.label.overlaps(label.grown(4))) { return none }
    inked.push(InkedInstant { instant, label, paint: paints[at] })
  }

  inked
}

fn label_text(instant: Instant) -> Text { "beat {instant.beat}" }

// Above the horn, or else a little to either side. One at the edge slides into the frame.
fn label_places(figure: Figure, text: Str, frame: Box) -> List<Box> {
  half = text_width(text, label_size) / 2
  [0.0, 24.0, -24.0, 48.0, 72.0].map(ahead => {
    above = figure.above_horn(ahead)
    x = min(max(above.x, frame.left + half), frame.right - half)
    text_box(text, point(x, above.y), label_size)
  })
}

// Moves up only as far as it must to clear all of `spaces`.
fn raised(place: Box, spaces: [Box]) -> Box {
  var label = place
  for space in spaces.sorted_by(space => -space.top) {
    if space.overlaps(label) {
      label = Box { ..label, top: space.top - place.height(), bottom: space.top }
    }
  }

  label
}

pub fn write_label(edit canvas: Canvas, inked: InkedInstant) {
  write_centered(edit canvas, label_text(inked.instant), inked.label.center(), label_size, pencil)
}
