// Lays out the whole page.
import ./canvas { Box, Canvas, Pen, graphite, pencil, point }
import ./enlargement { draw_stage_with_enlargement }
import ./lettering { define_letters, write }
import ./margin { draw_margin }
import ./moves { Role }
import ./paper { draw_paper, page_height, page_width }
import ./pencilwork { pen_for }
import ./performance { Performance }
import ./plan { draw_plan }
import ./studies { draw_studies }

const stage_frame = Box { left: 70, top: 122, right: 1225, bottom: 830 }
const plan_frame = Box { left: 60, top: 855, right: 370, bottom: 1180 }

// The plan can reach 20 pixels past its frame, since it snaps to the squares and its arrows bow.
const studies_frame = Box { left: 384, top: 865, right: 1250, bottom: 1180 }

pub fn draw_sheet(performance: Performance) -> Text {
  var canvas = Canvas.new()
  define_letters(edit canvas)
  canvas.group("paper", draw_paper)
  draw_title(edit canvas)
  draw_key(edit canvas)
  draw_stage_with_enlargement(edit canvas, performance, stage_frame)
  canvas.group("studies", (edit inner) => draw_studies(edit inner, performance, studies_frame))
  canvas.group("plan", (edit inner) => draw_plan(edit inner, performance, plan_frame))
  canvas.group("margin", (edit inner) => draw_margin(edit inner, performance))
  canvas.svg(page_width, page_height, "Fewest Poles Wins: {performance.score.summary()}")
}

fn draw_title(edit canvas: Canvas) {
  write(edit canvas, "Fewest Poles Wins", point(80, 76), 36, Pen { color: graphite, width: 3 })
  canvas.sketch([point(76, 94), point(250, 91), point(470, 93)], pencil)
}

fn draw_key(edit canvas: Canvas) {
  for (role, label, y) in [
    (Role.head, "the head", 58.0),
    (Role.tail, "the tail, a beat later", 78.0),
  ] {
    canvas.sketch([point(980, y - 2), point(1010, y - 10), point(1040, y - 2)], pen_for(role))
    write(edit canvas, label, point(1054, y), 14, pen_for(role))
  }
}
