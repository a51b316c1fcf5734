// Lays out the whole page.
import ./canvas { Box, Canvas, Pen, graphite, pencil, point }
import ./close_ups { draw_close_ups }
import ./contest { Contest }
import ./enlargement { draw_stage_with_enlargement }
import ./escaping { escaped }
import ./lettering { define_letters, pencilled, text_width, write }
import ./margin { draw_margin }
import ./moves { Role }
import ./paper { draw_paper, page_width }
import ./pencilwork { pen_for }
import ./performance { Performance }
import ./plan { draw_both_plans, draw_plan }
import ./scoreboard { draw_scoreboard }

// Every sheet has the same title, stage and margin. Below the stage, `results` has the plan and
// whatever else a kind of sheet shows of the score.
data PageLayout { height: Int, results: Box, close_ups: Box }

const stage_frame = Box { left: 70, top: 122, right: 1225, bottom: 830 }

// The last row of squares is a margin for the plan's key, which hangs below the plan's frame. The
// plan can also reach 20 pixels past its side, since it snaps to the squares and its arrows bow.
const lone_layout = PageLayout {
  height: 1220,
  results: Box { left: 60, top: 855, right: 370, bottom: 1180 },
  close_ups: Box { left: 384, top: 865, right: 1250, bottom: 1180 },
}

// A contest's page is longer. Its results take the whole width, and the close-ups move below them.
const contest_layout = PageLayout {
  height: 1640,
  results: Box { left: 60, top: 855, right: 1250, bottom: 1270 },
  close_ups: Box { left: 60, top: 1305, right: 1250, bottom: 1620 },
}

const title_size = 36.0
const title_width = 860.0

pub fn draw_sheet(performance: Performance) -> Text {
  draw_page(lone_layout, "Fewest Poles Wins", performance, (edit canvas, frame) => {
    canvas.group("plan", (edit inner) => draw_plan(edit inner, performance, frame))
  })
}

// `leader` is the performance of the first routine in the standings.
pub fn draw_contest_sheet(contest: Contest, challenge: Performance, leader: Performance) -> Text {
  first = contest.standings[0]
  name = contest.name_of(first)
  draw_page(contest_layout, name, leader, (edit canvas, frame) => {
    left = Box { ..frame, right: frame.left + 620 }
    right = Box { ..frame, left: left.right + 20 }
    canvas.group("plan", (edit inner) => {
      if first.has_won() {
        draw_both_plans(edit inner, challenge, leader, name, left)
      } else {
        draw_plan(edit inner, leader, left)
      }
    })

    canvas.group("standings", (edit inner) => draw_scoreboard(edit inner, contest, right))
  })
}

fn draw_page(
  layout: PageLayout,
  title: Str,
  performance: Performance,
  draw_results: fn(edit Canvas, Box),
) -> Text {
  var canvas = Canvas.new()
  define_letters(edit canvas)
  canvas.group("paper", (edit inner) => draw_paper(edit inner, layout.height))
  draw_title(edit canvas, pencilled(title, title_size, title_width))
  draw_key(edit canvas)
  draw_stage_with_enlargement(edit canvas, performance, stage_frame)
  canvas.group("studies", (edit inner) => draw_close_ups(edit inner, performance, layout.close_ups))
  draw_results(edit canvas, layout.results)
  canvas.group("margin", (edit inner) => draw_margin(edit inner, performance))
  canvas.svg(page_width, layout.height, escaped("{title}: {performance.score.summary()}"))
}

fn draw_title(edit canvas: Canvas, title: Str) {
  write(edit canvas, title, point(80, 76), title_size, Pen { color: graphite, width: 3 })
  length = text_width(title, title_size) + 9
  canvas.sketch([point(76, 94), point(76 + length * 0.44, 91), point(76 + length, 93)], pencil)
}

fn draw_key(edit canvas: Canvas) {
  for (role, label, y) in [
    (Role.head, "the head", 58.0),
    (Role.tail, "the tail, a beat later", 78.0),
  ] {
    canvas.sketch([point(980, y - 2), point(1010, y - 10), point(1040, y - 2)], pen_for(role))
    write(edit canvas, label, point(1054, y), 14, pen_for(role))
  }
}
