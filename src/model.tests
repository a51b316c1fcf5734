// A plain model of the dance, which shares only its types with the program, and routines to try.
import ./dance { Fault, PoleLimit }
import ./floor { Side, Spot }
import ./moves { Move, Role }
import ./routine { parse }
import ./score { Score }

// The model moves the whole lion at once, with directions as pairs of numbers. The lag is then a
// matter of reading the tail's track one place behind the head's.
type Pair = (Int, Int)
pub data Tracks { danced: List<Move>, head: List<Spot>, tail: List<Spot>, stop: Stop? }
pub data Stop { move: Move, fault: Fault, landing: Spot, tail: Spot, tail_landing: Spot }

fn rotated(pair: Pair, side: Side) -> Pair {
  if side == :left { (-pair.1, pair.0) } else { (pair.1, -pair.0) }
}

pub fn metres_between(a: Spot, b: Spot) -> F64 { F64(a.x - b.x).hypot(F64(a.y - b.y)) * 0.5 }

pub fn model(routine: [Move], poles: PoleLimit? = none) -> Tracks {
  var middle = (1, 0), facing = (1, 0), spine = (1, 0)
  var tracks = Tracks {
    danced: [],
    head: [Spot { x: 2, y: 0 }],
    tail: [Spot { x: 0, y: 0 }],
    stop: none,
  }

  for move in routine {
    is_backward = facing == (-spine.0, -spine.1)
    squares = match move {
      :step => 1
      :leap(n) => Int(n)
      else => 0
    }

    middle = (middle.0 + facing.0 * squares, middle.1 + facing.1 * squares)
    if move is :turn(side) | :wheel(side) { facing = rotated(facing, side) }
    if move is :wheel(side) { spine = rotated(spine, side) }

    head = Spot { x: middle.0 + spine.0, y: middle.1 + spine.1 }
    tail = tracks.tail[tracks.tail.size - 1]
    tail_landing = Spot { x: middle.0 - spine.0, y: middle.1 - spine.1 }
    fault: Fault? = if head == tail {
      :shared_pole
    } else if is_backward and squares > 2 {
      :inside_out
    } else if metres_between(head, tail) > 2.5 {
      :overstretched
    } else if poles is some(most) and Set.of(tracks.poles() + [head, tail_landing]).size > most {
      :out_of_poles(most)
    } else {
      none
    }

    tracks.stop = fault.map(why => Stop { move, fault: why, landing: head, tail, tail_landing })
    if fault is not none { break }
    tracks.danced.push(move)
    tracks.head.push(head)
    tracks.tail.push(tail_landing)
  }

  tracks
}

// There's a move after the first 10,000, and those are all possible.
pub fn is_too_long(routine: [Move]) -> Bool {
  routine.size > 10_000 and model(routine[..10_000]).stop is none
}

pub fn Tracks.last_beat(self) -> Int {
  if @danced.is_empty() { 0 } else { @danced.size + 1 }
}

// What one dancer does on one beat.
pub data Hop { role: Role, move: Move?, from: Spot, to: Spot }

pub fn Tracks.hop(self, role: Role, beat: Int) -> Hop {
  track = if role is :head { @head } else { @tail }
  done = if role is :head { beat } else { beat - 1 }
  from = track[(done - 1).clamp(0, @danced.size)]
  Hop { role, move: @danced.get(done - 1), from, to: track[done.clamp(0, @danced.size)] }
}

// The hop that's drawn in red. If the poles ran out, it's the first that has none to land on.
pub fn Tracks.refused_hop(self, stop: Stop) -> Hop {
  head = Hop { role: :head, move: stop.move, from: @head[@danced.size], to: stop.landing }
  tail = Hop { role: :tail, move: stop.move, from: stop.tail, to: stop.tail_landing }
  if stop.fault is not :out_of_poles(_) { return head }
  [head, tail].first_where(hop => not @poles().has(hop.to)) else panic("no pole is lacking")
}

// Every hop from one pole to another.
pub fn Tracks.flown(self) -> List<Hop> {
  List
    .filled_by(@last_beat() + 1, beat => [@hop(:head, beat), @hop(:tail, beat)])
    .flat_map(pair => pair.filter(hop => hop.from != hop.to))
}

pub fn head_leaps(hops: [Hop]) -> List<Hop> {
  hops.filter(hop => hop.role is :head and hop.move is some(:leap(_)))
}

pub fn Tracks.leaps(self) -> List<Hop> { head_leaps(@flown()) }

pub fn Tracks.poles(self) -> List<Spot> { Set.of(@head + @tail).keys() }

pub fn Tracks.score(self) -> Score {
  leaps = @leaps()
  both_ways = Set.of(leaps.map(hop => (hop.from, hop.to)) + leaps.map(hop => (hop.to, hop.from)))
  Score {
    leaps: leaps.size,
    gaps: both_ways.size / 2,
    squares: leaps.sum(hop => (hop.to.x - hop.from.x).abs() + (hop.to.y - hop.from.y).abs()),
    poles: @poles().size,
  }
}

// A generated list of moves nearly always stops at its first leap, which is far too long. A Sample
// leaves out the impossible moves until its ending, and often doubles back onto its own poles.
pub data Sample { phrases: List<Phrase>, ending: Ending? }

pub table Phrase | words: Str {
  step           | "step"
  short_leap     | "leap 2"
  long_leap      | "leap 3"
  side_leap      | "turn right, leap 4, turn left"
  to_and_fro     | "turn left, leap 3, turn left, turn left, leap 3, turn left"
  turn_left      | "turn left"
  turn_right     | "turn right"
  wheel_left     | "wheel left"
  wheel_right    | "wheel right"
  come_about     | "wheel left, wheel left"
  rear           | "rear"
}

// Each is impossible for a lion that faces ahead.
pub table Ending    | words: Str {
  too_far           | "leap 4"
  too_far_left      | "turn left, leap 5"
  too_far_right     | "turn right, leap 6"
  drawn_shorter     | "leap 7"
  longest           | "turn left, leap 4294967295"
  onto_the_tail     | "turn left, turn left, leap 2"
  over_the_tail     | "turn right, turn right, leap 3"
  far_over_the_tail | "turn right, turn right, leap 50"
}

pub fn Sample.moves(self) -> List<Move> {
  var moves = List<Move>()
  for move in @phrases.first_items(24).flat_map(phrase => moves_of(phrase.words)) {
    if model(moves + [move]).stop is none { moves.push(move) }
  }

  ending = @ending else return moves
  moves + moves_of("{ending.words}, step")
}

// Few enough that a Sample often runs out of them.
pub type FewPoles = Int where 2 <= it <= 16

const forest_file: [u8] = embed "../routines/forest.lion"
const thrifty_file: [u8] = embed "../routines/thrifty.lion"
const too_far_file: [u8] = embed "../routines/too-far.lion"

// The sample routines. Each begins with a line of comment.
pub const forest: Text = forest_file.utf8_lossy()
pub const thrifty: Text = thrifty_file.utf8_lossy()
const too_far: Text = too_far_file.utf8_lossy()

// Routines that every run tries: the samples, each move, and each ending in each direction.
pub fn gallery() -> List<List<Move>> {
  var texts: List<Text> = ["", forest, thrifty, too_far]
  for phrase in Phrase.all { texts.push(phrase.words) }
  for opening in ["", "leap 3, wheel left", "rear, wheel right, wheel right", "wheel right, step"] {
    for ending in Ending.all { texts.push("{opening} {ending.words}, step") }
  }

  texts.map(moves_of)
}

// Routines that run out of poles, each with the poles that it's given.
pub fn shortages() -> List<(List<Move>, PoleLimit)> {
  var cases: List<(Text, PoleLimit)> = [(forest, 10), (thrifty, 10)]
  for opening in ["", "turn left", "turn right", "turn left, turn left"] {
    for move in ["step", "wheel left", "wheel right"] { cases.push(("{opening} {move}", 2)) }
  }

  cases.append([
    ("leap, leap", 3),  // only the head lacks a pole
    ("leap 3, step", 5),  // there's a pole for one dancer, but not for both
    ("step, turn left, turn left, step, step", 4),  // only the tail lacks a pole
    ("leap, wheel left, wheel left, leap, wheel left", 5),
    ("leap 3", 3),
    ("turn left, leap 4", 3),
    ("turn right, leap 2", 2),
  ])

  cases.map(((text, poles)) => (moves_of(text), poles))
}

pub fn moves_of(text: Str) -> List<Move> {
  routine = parse(text)
  routine.play().map(((move, _)) => move)
}

pub fn text_of(moves: [Move]) -> Text { moves.map(move => move.words()).join("\n") }

test "the gallery has every fault but a shortage of poles, and gaps that are leapt twice" {
  all = gallery().map(model)
  expect Set.of(all.filter_map(tracks => tracks.stop?.fault))
    == Set.of([Fault.shared_pole, Fault.overstretched, Fault.inside_out])
  expect all.any(tracks => tracks.score().gaps < tracks.score().leaps)
}

test "each of the shortages runs out of poles" {
  for (moves, poles) in shortages() {
    expect model(moves, poles).stop?.fault == :out_of_poles(poles)
  }
}
