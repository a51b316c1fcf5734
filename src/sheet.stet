// Lays out the whole page.
import ./canvas { Canvas }
import ./paper { draw_paper, page_height, page_width }
import ./performance { Performance }

pub fn draw_sheet(performance: Performance) -> Text {
  var canvas = Canvas.new()
  canvas.group("paper", draw_paper)
  canvas.svg(page_width, page_height, "Fewest Poles Wins: {performance.score.summary()}")
}
