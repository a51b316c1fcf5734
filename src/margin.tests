import ./canvas { Box }
import ./dance { PoleLimit }
import ./model { Sample, Tracks, gallery, metres_between, model, shortages }
import ./moves { Move }
import ./performance { perform }
import ./routine { parse }
import ./viewer { Mark, is_red, sheet_for, sheet_of, texts_in }

fn margin_of(routine: Str) -> Mark { sheet_of(routine).group("margin") }

fn prose_of(margin: Mark) -> Text { texts_in(margin).join(" ") }

test "the margin has the routine, the tally, the score and a challenge" {
  margin = margin_of("repeat 3 \{ leap 3 rear }")
  expect prose_of(margin)
    == "the routine repeat 3 \{ leap 3, rear } leaps: 3 poles: 8 3 leaps 8 poles "
      + "your turn Can you fit the same 3 leaps over 3 different gaps, 4.5 m in all, "
      + "onto fewer than 8 poles?"
  expect margin.group("tally-leaps").paths().size == 3
    and margin.group("tally-poles").paths().size == 8
}

test "a note takes the challenge's place after an impossible move" {
  expect prose_of(margin_of("leap 4")).ends_with(
    "0 leaps 2 poles the dance stops here "
      + "Beat 1: leap 4 would put the dancers 3.0 m apart, and the costume allows 2.5 m."
  )
}

test "a tally that runs out of room says how many are left" {
  margin = margin_of("repeat 57 \{ leap }")
  expect margin.group("tally-leaps").paths().size == 50
  expect prose_of(margin).contains("leaps: 57 and 7 more poles: 59 and 9 more")
}

test "a long routine is cut short, but its refused move is always shown" {
  expect prose_of(margin_of("rear\n".repeat(40))).contains("routine {"rear ".repeat(15)}... leaps")
  expect prose_of(margin_of("rear\n".repeat(40) + "leap 7\nstep"))
    .contains("routine ... {"rear ".repeat(14)}leap 7 ... leaps")
}

// The routine as it's copied out, with what's in red between stars.
fn listing_in(margin: Mark) -> List<Text> {
  writings = margin.writings()
  end = writings.find_where(line => line.text().starts_with("leaps: "))
    else panic("there's no tally")
  writings[1..end].map(word => if is_red(word) { "*{word.text()}*" } else { word.text() })
}

fn listing_of(routine: Str) -> Text { listing_in(margin_of(routine)).join(" ") }

test "of moves that read alike, only the refused one is red" {
  expect listing_of("leap 3 rear") == "leap 3, rear"
  expect listing_of("turn left leap 4 turn right leap 4 leap 4")
    == "turn left, leap 4, turn right, *leap 4,* leap 4"
  expect listing_of("step repeat 3 \{ leap turn left } leap")
    == "step, repeat 3 \{ *leap 2,* turn left }, leap 2"
}

type Digit = Int where 0 <= it <= 9
type FirstDigit = Int where 1 <= it <= 9

test "a count of any length is danced, and copied out whole or visibly cut short" (
  zeros: u8,
  first: FirstDigit,
  more: [Digit; 40],
) {
  count = "{first}{more[..each(0, 9, 17, 18, 19, 40)].map(digit => "{digit}").join("")}"
  text = "repeat {"0".repeat(zeros)}{count} \{ leap, turn left }"
  expect perform(parse(text)).mishap?.beat == if count is "1" | "2" { none } else { 5 }

  shown = prose_of(margin_of(text)).words().list()[3]
  if shown.strip_suffix("...") is some(start) {
    expect count.starts_with(start) and 0 < start.size < count.size and count.to_int() is none
  } else {
    expect shown == count
  }
}

fn expect_true_listing(margin: Mark, moves: [Move], refused: Int?) {
  words = List.filled_by(moves.size, at => if at == refused {
    "*{moves[at].words()}*"
  } else {
    moves[at].words()
  })

  first = max((refused else 0) - 14, 0)
  var expected = copy words[first..].first_items(15)
  if first > 0 { expected.insert(0, "...") }
  if first + 15 < words.size { expected.push("...") }
  expect listing_in(margin) == expected
}

fn expect_true_score(margin: Mark, score: Score) {
  texts = margin.writings().map(line => line.text())
  for (label, count) in [("leaps", score.leaps), ("poles", score.poles)] {
    expect texts.has("{label}: {count}")
    strokes = margin.group("tally-{label}").paths().map(stroke => stroke.start())
    expect strokes.size == min(count, 50)
    expect every at, stroke in strokes {
      strokes[..at].all(earlier => (earlier - stroke).length() > 5)
    }
  }

  circled = margin.group("score")
  [leaps, bar, poles, ring, _] = circled.children else panic("the score is a fraction in a ring")
  expect circled.children.all(is_red)
  expect leaps.text() == if score.leaps == 1 { "1 leap" } else { "{score.leaps} leaps" }
  expect poles.text() == "{score.poles} poles"
  expect leaps.line_box().bottom < bar.start().y < poles.line_box().top

  inside = Box.around(ring.points())
  expect inside.joined(leaps.line_box()).joined(poles.line_box()) == inside
}

fn expect_true_note(margin: Mark, tracks: Tracks) {
  stop = tracks.stop else {
    expect margin.groups("note").is_empty()
    return
  }

  reason: Text = match stop.fault {
    :shared_pole => "on the pole where the tail stands"
    :inside_out => "back over the tail"
    :overstretched => " {metres_between(stop.tail, stop.landing).to_fixed(1)} m apart"
    :out_of_poles(most) => " would need more than {most} poles."
  }

  lines = margin.group("note").writings()
  note = lines[1..].map(line => line.text()).join(" ")
  expect lines[1..].all(is_red)
  expect note.starts_with("Beat {tracks.danced.size + 1}: {stop.move.words()} would ")
  expect note.contains(reason)
}

fn expect_true_margin(moves: [Move], poles: PoleLimit? = none) {
  margin = sheet_for(moves, poles).group("margin")
  tracks = model(moves, poles)
  expect_true_listing(margin, moves, tracks.stop.map(_ => tracks.danced.size))
  expect_true_score(margin, tracks.score())
  expect_true_note(margin, tracks)
}

test "the margin reddens the refused move, circles the true score and says why" (sample: Sample) {
  expect_true_margin(sample.moves())
}

test "the gallery's margins redden the refused move, circle the true score and say why" {
  for moves in gallery() { expect_true_margin(moves) }
}

test "the margin reddens the move that runs out of poles, and says so" {
  for (moves, poles) in shortages() { expect_true_margin(moves, poles) }
}
