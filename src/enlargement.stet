// A long dance is a thin strip on the stage. Its boldest stretch is enlarged in the room that's
// left.
import ./canvas { Box, Canvas, Pen, pencil, point }
import ./dance { Dance }
import ./lettering { write_centered }
import ./performance { Performance }
import ./stage { draw_stage }
import ./staging { Staging, forest_bounds, stage_stretch, stage_whole }
import ./stretch { boldest_stretch }

// At this scale any leap has room for its measurement, even one that goes away from the viewer.
const least_pixels_per_metre = 50.0
const least_magnification = 1.5

// How far the head travels in the stretch, in squares. The longer one is tried first.
const stretch_lengths = [16, 8]

// Beat labels reach this far above a picture's frame.
const headroom = 24.0
const outline = Pen { ..pencil, dashes: "9 5" }

// Where the whole dance is drawn, and the room that it leaves.
data Layout { whole: Box, room: Box }

pub fn draw_stage_with_enlargement(edit canvas: Canvas, performance: Performance, frame: Box) {
  whole = stage_whole(performance)
  enlargement = enlarge(performance.dance, whole, frame)
  if enlargement is some(enlarged) {
    canvas.group("enlargement", (edit inner) => draw_enlargement(edit inner, enlarged, whole))
  }

  place = enlargement?.layout.whole else frame
  canvas.group("stage", (edit inner) => draw_stage(edit inner, whole, place))
}

data Enlargement { staging: Staging, first_beat: Int, last_beat: Int, layout: Layout }

// Returns none unless there's room to show a stretch much larger than it is in the whole.
fn enlarge(dance: Dance, whole: Staging, frame: Box) -> Enlargement? {
  if whole.flights.is_empty() { return none }

  scale = whole.camera_in(frame).scale
  needed = max(least_pixels_per_metre, least_magnification * scale)
  layout = room_below(whole.bounds.height() * scale, frame) else room_in_corner(whole, frame)
  for squares in stretch_lengths {
    instants = boldest_stretch(dance, squares)
    staging = stage_stretch(instants, whole.view)
    if staging.camera_in(picture_in(layout.room)).scale >= needed {
      last_beat = instants[instants.size - 1].beat
      return Enlargement { staging, first_beat: instants[0].beat, last_beat, layout }
    }
  }

  none
}

// A level strip moves to the top of the stage, and keeps its size.
fn room_below(height: F64, frame: Box) -> Layout? {
  if height > 0.4 * frame.height() { return none }
  whole = Box { ..frame, top: frame.top + 8, bottom: frame.top + 8 + height }
  Layout { whole, room: Box { ..frame, top: whole.bottom + 24 } }
}

// A strip that goes away from the viewer crosses the whole stage, and so stays where it is. This
// finds the largest square in a corner that's clear of it.
fn room_in_corner(whole: Staging, frame: Box) -> Layout {
  taken = whole.spaces_taken(frame)
  squares = [(1.0, 1.0), (-1.0, 1.0), (1.0, -1.0), (-1.0, -1.0)].map(((across, down)) => {
    corner = frame.center() - point(frame.width() * across, frame.height() * down) / 2
    var side = frame.height()
    for box in taken {
      apart =
        (box.center() - corner).times(point(across, down)) - point(box.width(), box.height()) / 2
      side = min(side, max(max(apart.x, apart.y) - 8, 0))
    }

    Box.around([corner, corner + point(across, down) * side])
  })

  Layout { whole: frame, room: squares.max_by(room => room.width()) else panic("there are four") }
}

fn picture_in(room: Box) -> Box {
  Box { ..room.grown(-10), top: room.top + headroom, bottom: room.bottom - 30 }
}

// The same dashed line goes round the enlargement, and round its place in the whole dance.
fn draw_enlargement(edit canvas: Canvas, enlargement: Enlargement, whole: Staging) {
  Layout { whole: place, room } = enlargement.layout
  in_whole = forest_bounds(enlargement.staging.poles, whole.camera_in(place))
  canvas.stroke(in_whole.grown(3).path(), outline)
  canvas.stroke(room.path(), outline)
  canvas.group(
    "stretch",
    (edit inner) => draw_stage(edit inner, enlargement.staging, picture_in(room)),
  )

  caption = "boldest stretch: beats {enlargement.first_beat} to {enlargement.last_beat}"
  write_centered(edit canvas, caption, point(room.center().x, room.bottom - 15), 14, pencil)
}
