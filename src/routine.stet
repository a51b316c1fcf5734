// Reads a routine, such as `repeat 4 { leap 3, wheel left }`, and plays its moves back in order.
import scan
import ./floor { Side }
import ./moves { LeapLength, Move }

pub type Rounds = Int where it >= 1

// A count that's too large for an Int is cut to its first digits. It dances the same, since each
// round has a move, and they still give far more rounds than a dance may have moves.
pub data RepeatCount { rounds: Rounds, is_cut: Bool = false }

const digits_kept = 18

// A routine is a flat list and not a tree, so that repeats can nest to any depth.
pub type Word = move(Move) | repeat(RepeatCount) | end

pub fn Word.text(self) -> Text {
  match self {
    :move(move) => move.words()
    :repeat(count) => "repeat {count.rounds}{if count.is_cut { "..." } else { "" }} \{"
    :end => "}"
  }
}

// `line` is where the word was written.
pub data Cue { word: Word, line: Int }

// Each `repeat` has an `end`, with at least one move between them.
pub type Routine { pub readonly cues: List<Cue> }
  claim depth(@cues) == 0

// How many repeats are open after these cues.
spec fn depth(cues: [Cue]) -> Int {
  cues.count(cue => cue.word is :repeat(_)) - cues.count(cue => cue.word is :end)
}

// What the routine means: its moves with every repeat written out, each with its cue's position.
pub spec fn Routine.written_out(self) -> [(Move, Int)] { block_from(@cues, 0) }

// The moves from `at` to the end of the repeat that it's in, or else of the routine.
spec fn block_from(cues: [Cue], at: Int) -> [(Move, Int)] {
  decreases cues.size - at

  if not 0 <= at < cues.size { return [] }
  match cues[at].word {
    :move(move) => [(move, at)] + block_from(cues, at + 1)
    :repeat(count) =>
      times(block_from(cues, at + 1), count.rounds) + block_from(cues, after_block(cues, at + 1))
    :end => []
  }
}

// The position after the `end` of the repeat that `at` is in.
spec fn after_block(cues: [Cue], at: Int) -> Int {
  decreases cues.size - at
  claim result >= at
  claim if at <= cues.size { result <= cues.size }

  if not 0 <= at < cues.size { return at }
  match cues[at].word {
    :move(_) => after_block(cues, at + 1)
    :repeat(_) => after_block(cues, after_block(cues, at + 1))
    :end => at + 1
  }
}

spec fn times(moves: [(Move, Int)], count: Int) -> [(Move, Int)] {
  if count <= 0 { [] } else { moves + times(moves, count - 1) }
}

const default_leap = 2
const word_ends = ascii_set(" \t\n,\{}#")

// Skips spaces, commas and comments.
fn skip_gap(edit input: scan.Scanner) {
  while input.eat_token(",") {}
}

// Returns the next word or brace, or "" at the end of the text.
fn next_token(edit input: scan.Scanner) -> (Text, Size) {
  skip_gap(edit input)
  start = input.offset()
  if not input.eat("\{") and not input.eat("}") { _ = input.eat_until_one_of(word_ends) }
  (input.text_since(start).lower_ascii(), start)
}

fn read_side(edit input: scan.Scanner, verb: Str) -> Side {
  (token, start) = next_token(edit input)
  Side.from_name(token) else fail input.error_at(start, "`{verb}` needs `left` or `right`")
}

fn read_leap_length(edit input: scan.Scanner) -> LeapLength {
  skip_gap(edit input)
  if input.peek_byte() is not some('0'..='9' | '-' | '+') { return default_leap }

  (token, start) = next_token(edit input)
  if token.parse_digits(10) is some(number) and LeapLength.of(number) is some(squares) {
    return squares
  }

  fail input.error_at(start, "`leap` takes a whole number of squares, such as 2, 3 or 4")
}

fn read_repeat_count(edit input: scan.Scanner) -> RepeatCount {
  (token, start) = next_token(edit input)
  digits = token.trim_start_chars("0")
  is_cut = digits.bytes.all(char => char.is_digit()) and digits.parse_digits(10) is none
  kept = if is_cut { digits.first_bytes(digits_kept) } else { digits }
  if kept.parse_digits(10) is some(number) and Rounds.of(number) is some(rounds) {
    return RepeatCount { rounds, is_cut }
  }

  fail input.error_at(start, "`repeat` needs a count, as in `repeat 3 \{ leap }`")
}

pub fn parse(text: Str) -> Routine {
  // The scanner ends lines and comments only at LF.
  source = text.trim_prefix("\u{feff}").replace("\r\n", "\n").replace("\r", "\n")
  lines = scan.LineIndex.new(source)
  var input = scan.new(source, scan.Comments { line: "#" })
  var cues = List<Cue>(), open_repeats = List<Size>()
  loop {
    invariant open_repeats.size == depth(cues)

    (token, start) = next_token(edit input)
    if token.is_empty() { break }

    word: Word = match token {
      "step" => :move(:step)
      "leap" => :move(:leap(read_leap_length(edit input)))
      "turn" => :move(:turn(read_side(edit input, token)))
      "wheel" => :move(:wheel(read_side(edit input, token)))
      "rear" => :move(:rear)
      "repeat" => {
        count = read_repeat_count(edit input)
        skip_gap(edit input)
        input.expect_token("\{")
        open_repeats.push(start)
        :repeat(count)
      }
      "}" => {
        if open_repeats.pop() is none { fail input.error_at(start, "this `}` closes no `repeat`") }
        if cues.last()?.word is some(:repeat(_)) {
          fail input.error_at(start, "there's nothing to repeat")
        }

        :end
      }
      else => fail input.error_at(
        start,
        "expected step, leap, turn, wheel, rear or repeat, but found `{token.first_bytes(40)}`",
      )
    }

    cues.push(Cue { word, line: lines.line_at(start) })
  }

  if open_repeats.last() is some(start) { fail input.error_at(start, "this `repeat` has no `}`") }
  Routine { cues }
}

type Repetition { first_cue: Size, rounds_left: Int }

// Repeats are unrolled as they're played, so a dance that stops early costs only the part it
// danced.
pub type Player { routine: read Routine, next_cue: Size, repetitions: List<Repetition> }
  claim is_as_deep(@routine.cues, @next_cue, @repetitions)
  claim is_inside(@routine.cues, @next_cue, @repetitions)

// There's one repetition for each open repeat, and so none is left when the cues run out.
spec fn is_as_deep(cues: [Cue], at: Int, repetitions: [Repetition]) -> Bool {
  0 <= at <= cues.size
    and depth(cues[..at]) == repetitions.size
    and every outer, repetition in repetitions {
      repetition.first_cue <= cues.size and depth(cues[..repetition.first_cue]) == outer + 1
    }
}

// The repetitions are those of the repeats that `at` is inside, with the innermost last.
spec fn is_inside(cues: [Cue], at: Int, repetitions: [Repetition]) -> Bool {
  decreases repetitions.size

  inner = repetitions.last() else return true
  outer = repetitions[..repetitions.size - 1]
  after_block(cues, inner.first_cue) == after_block(cues, at)
    and is_inside(cues, after_block(cues, at), outer)
}

spec fn moves_left(cues: [Cue], at: Int, repetitions: [Repetition]) -> [(Move, Int)] {
  decreases repetitions.size

  inner = repetitions.last() else return block_from(cues, at)
  block_from(cues, at)
    + times(block_from(cues, inner.first_cue), inner.rounds_left - 1)
    + moves_left(cues, after_block(cues, at), repetitions[..repetitions.size - 1])
}

pub spec fn Player.remaining(self) -> [(Move, Int)] {
  moves_left(@routine.cues, @next_cue, @repetitions)
}

pub fn Routine.play(self) -> Player {
  claim result.remaining() == @written_out()

  Player { routine: self, next_cue: 0, repetitions: [] }
}

// Gives each move with the position of its cue.
pub Player is Iterator {
  fn next(edit self) -> (Move, Size)? {
    claim if result is some(item) {
      (old self).remaining() == [item] + @remaining()
    } else {
      (old self).remaining().size == 0
    }

    loop {
      invariant @remaining() == (old self).remaining()
      invariant is_as_deep(@routine.cues, @next_cue, @repetitions)
      invariant is_inside(@routine.cues, @next_cue, @repetitions)

      at = @next_cue
      cue = try @routine.cues.get(at)
      @next_cue += 1
      match cue.word {
        :move(move) => return (move, at)
        :repeat(count) =>
          @repetitions.push(Repetition { first_cue: at + 1, rounds_left: count.rounds })
        :end => {
          ended = @repetitions.pop() else panic("parse gives every end a repeat")
          if ended.rounds_left > 1 {
            @repetitions.push(Repetition { ..ended, rounds_left: ended.rounds_left - 1 })
            @next_cue = ended.first_cue
          }
        }
      }
    }
  }
}
