// Lays out the whole page.
import ./canvas { Box, Canvas, Pen, graphite, pencil, point }
import ./close_ups { draw_close_ups }
import ./contest { Contest }
import ./enlargement { draw_stage_with_enlargement }
import ./escaping { escaped }
import ./lettering { define_letters, pencilled, text_width, write }
import ./margin { draw_margin }
import ./moves { Role }
import ./paper { draw_paper, page_width }
import ./pencilwork { pen_for }
import ./performance { Performance }
import ./plan { draw_both_plans, draw_plan }
import ./scoreboard { draw_scoreboard }

// The last row of squares is a margin for the plan's key, which hangs below the plan's frame.
const page_height = 1220
const stage_frame = Box { left: 70, top: 122, right: 1225, bottom: 830 }
const plan_frame = Box { left: 60, top: 855, right: 370, bottom: 1180 }

// The plan can reach 20 pixels past its frame, since it snaps to the squares and its arrows bow.
const close_ups_frame = Box { left: 384, top: 865, right: 1250, bottom: 1180 }

// A contest's page is longer. The standings go beside the plan, and the close-ups move below them.
const contest_page_height = 1640
const contest_plan_frame = Box { left: 60, top: 855, right: 680, bottom: 1270 }
const scoreboard_frame = Box { left: 700, top: 855, right: 1250, bottom: 1270 }
const contest_close_ups_frame = Box { left: 60, top: 1305, right: 1250, bottom: 1620 }

const title_size = 36.0
const title_width = 860.0

pub fn draw_sheet(performance: Performance) -> Text {
  var canvas = start_page("Fewest Poles Wins", page_height)
  draw_stage_with_enlargement(edit canvas, performance, stage_frame)
  canvas.group("studies", (edit inner) => draw_close_ups(edit inner, performance, close_ups_frame))
  canvas.group("plan", (edit inner) => draw_plan(edit inner, performance, plan_frame))
  canvas.group("margin", (edit inner) => draw_margin(edit inner, performance))
  canvas.svg(page_width, page_height, "Fewest Poles Wins: {performance.score.summary()}")
}

// `leader` is the performance of the first routine in the standings.
pub fn draw_contest_sheet(contest: Contest, challenge: Performance, leader: Performance) -> Text {
  name = contest.name_of(contest.standings[0])
  var canvas = start_page(pencilled(name, title_size, title_width), contest_page_height)
  draw_stage_with_enlargement(edit canvas, leader, stage_frame)
  canvas.group(
    "studies",
    (edit inner) => draw_close_ups(edit inner, leader, contest_close_ups_frame),
  )
  canvas.group("plan", (edit inner) => {
    if contest.standings[0].has_won() {
      draw_both_plans(edit inner, challenge, leader, name, contest_plan_frame)
    } else {
      draw_plan(edit inner, leader, contest_plan_frame)
    }
  })

  canvas.group("standings", (edit inner) => draw_scoreboard(edit inner, contest, scoreboard_frame))
  canvas.group("margin", (edit inner) => draw_margin(edit inner, leader))
  canvas.svg(page_width, contest_page_height, escaped("{name}: {leader.score.summary()}"))
}

fn start_page(title: Str, height: Int) -> Canvas {
  var canvas = Canvas.new()
  define_letters(edit canvas)
  canvas.group("paper", (edit inner) => draw_paper(edit inner, height))
  draw_title(edit canvas, title)
  draw_key(edit canvas)
  canvas
}

fn draw_title(edit canvas: Canvas, title: Str) {
  write(edit canvas, title, point(80, 76), title_size, Pen { color: graphite, width: 3 })
  length = text_width(title, title_size) + 9
  canvas.sketch([point(76, 94), point(76 + length * 0.44, 91), point(76 + length, 93)], pencil)
}

fn draw_key(edit canvas: Canvas) {
  for (role, label, y) in [
    (Role.head, "the head", 58.0),
    (Role.tail, "the tail, a beat later", 78.0),
  ] {
    canvas.sketch([point(980, y - 2), point(1010, y - 10), point(1040, y - 2)], pen_for(role))
    write(edit canvas, label, point(1054, y), 14, pen_for(role))
  }
}
