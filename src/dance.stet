// The two dancers, beat by beat, and the poles that rise under them. Only this module can change a
// Dance, so its claims hold for every dance that's drawn.
import ./floor { Heading, Spot, turned }
import ./moves { Dancer, Move, Role }

pub const costume_squares = 5
pub const max_moves = 10_000

// The most poles that may stand, counting the opening two.
pub type PoleLimit = Int where 2 <= it <= 4_294_967_295

// Where the dancers are when a beat ends, and the moves that brought them there. A dancer with no
// move holds still, as the tail does on the first beat and the head does on the last.
pub data Beat { head: Dancer, tail: Dancer, head_move: Move?, tail_move: Move? }

// Why a move is impossible.
pub type Fault =
  | shared_pole              // the head would land on the tail's pole
  | overstretched            // the dancers would be farther apart than the costume is long
  | inside_out               // the head would pass over the tail
  | out_of_poles(PoleLimit)  // the head's landing or the tail's would need a pole too many

// The head would have come down at `landing`, on the beat when the tail reached `tail`.
pub data Refusal { fault: Fault, landing: Spot, tail: Spot }

pub type Dance {
  pub readonly beats: List<Beat>,       // beat 0 is the opening pose
  pub readonly poles: Map<Spot, Size>,  // the beat on which each pole rose
  pub readonly pole_limit: PoleLimit?,
  pub readonly next_tail: Dancer,  // where the tail will be after the head's latest move
}
  claim @beats.size > 0
  claim @beats[0].head_move is none and @beats[0].tail_move is none

  // The head dances 10,000 moves at most, and only the tail's last beat can follow them.
  claim @beats.size <= if @beats[@beats.size - 1].head_move is none { 10_002 } else { 10_001 }

  // The head starts two squares in front of the tail, and both face the way that the lion lies.
  claim is_straight(@beats[0].head, @beats[0].tail)
    and @beats[0].head.facing == @beats[0].head.spine

  // Every landing has a pole by then, and every pole has had a landing.
  claim every at, beat in @beats {
    has_risen(@poles, beat.head.spot, at) and has_risen(@poles, beat.tail.spot, at)
  }
  claim every spot, at in @poles {
    at < @beats.size and (@beats[at].head.spot == spot or @beats[at].tail.spot == spot)
  }

  // No more poles stand than the dance has, and that will still be so once the tail has caught up.
  claim if @pole_limit is some(limit) { @poles.size <= limit }
  claim fits(count_with(@poles, @next_tail.spot), @pole_limit)

  // No pole holds both dancers, and they're never more than five squares (2.5 m) apart.
  claim every beat in @beats { beat.head.spot != beat.tail.spot }
  claim every beat in @beats { distance_squared(beat.head.spot, beat.tail.spot) <= 25 }

  // The tail performs each move one beat after the head.
  claim every at in 1..@beats.size { follows(@beats[at - 1], @beats[at]) }
  claim @next_tail == moved(@beats[@beats.size - 1].tail, @beats[@beats.size - 1].head_move, :tail)

  // Once the tail has caught up, the lion is straight again. So the dance can always end safely.
  claim is_straight(@beats[@beats.size - 1].head, @next_tail)

pub spec fn fits(poles: Int, pole_limit: PoleLimit?) -> Bool {
  if pole_limit is some(limit) { poles <= limit } else { true }
}

// A pole stands here, or will when the tail has caught up.
pub spec fn Dance.is_reserved(self, spot: Spot) -> Bool {
  @poles.has(spot) or spot == @next_tail.spot
}

pub spec fn Dance.poles_reserved(self) -> Int { count_with(@poles, @next_tail.spot) }

spec fn count_with(poles: Map<Spot, Size>, spot: Spot) -> Int {
  if poles.has(spot) { poles.size } else { poles.size + 1 }
}

pub spec fn Dance.poles_reserved_with(self, head: Spot, tail: Spot) -> Int {
  for_head = if @is_reserved(head) { 0 } else { 1 }
  for_tail = if @is_reserved(tail) { 0 } else { 1 }
  @poles_reserved() + for_head + for_tail
}

spec fn has_risen(poles: Map<Spot, Size>, spot: Spot, beat: Int) -> Bool {
  poles.get(spot) is some(rose) and rose <= beat
}

spec fn distance_squared(a: Spot, b: Spot) -> Int {
  (a.x - b.x) * (a.x - b.x) + (a.y - b.y) * (a.y - b.y)
}

spec fn moved(dancer: Dancer, move: Move?, role: Role) -> Dancer {
  if move is some(performed) { dancer.after(performed, role) } else { dancer }
}

spec fn follows(before: Beat, beat: Beat) -> Bool {
  beat.tail_move == before.head_move
    and beat.head == moved(before.head, beat.head_move, :head)
    and beat.tail == moved(before.tail, beat.tail_move, :tail)
}

spec fn is_straight(head: Dancer, tail: Dancer) -> Bool {
  tail.facing == head.facing
    and tail.spine == head.spine
    and head.spot.x - tail.spot.x == 2 * tail.spine.dx
    and head.spot.y - tail.spot.y == 2 * tail.spine.dy
}

// `spine` is the way that the lion lay before the head moved.
fn find_fault(head: Spot, tail: Spot, spine: Heading) -> Fault? {
  spec ahead = (head.x - tail.x) * spine.dx + (head.y - tail.y) * spine.dy
  claim (result == :shared_pole) == (head == tail)
  claim (result == :inside_out) == (ahead < 0)
  claim (result == :overstretched) == (ahead >= 0 and distance_squared(head, tail) > 25)

  dx = head.x - tail.x
  dy = head.y - tail.y
  if head == tail { return :shared_pole }
  if dx * spine.dx + dy * spine.dy < 0 { return :inside_out }

  // The longest leaps overflow an Int when they're squared.
  length_squared = i128(dx) * dx + i128(dy) * dy
  if length_squared > costume_squares * costume_squares { :overstretched } else { none }
}

// What stops the head from performing the move on the beat after `before`, given poles enough.
pub spec fn refusal_of(before: Beat, move: Move) -> Refusal? {
  landing = before.head.after(move, :head).spot
  tail = moved(before.tail, before.head_move, :tail).spot
  fault = try find_fault(landing, tail, before.head.spine)
  Refusal { fault, landing, tail }
}

// Given poles enough, only a leap can be impossible. The longest is 3 ahead or 4 sideways, and
// there's none backward.
pub spec fn is_possible(head: Dancer, move: Move) -> Bool {
  :leap(squares) = move else return true
  is_sideways =
    head.facing == turned(head.spine, :left) or head.facing == turned(head.spine, :right)
  (head.facing == head.spine and squares <= 3) or (is_sideways and squares <= 4)
}

proof fn only_long_or_backward_leaps_fail(head: Dancer, tail: Dancer, move: Move) {
  require is_straight(head, tail)
  claim (find_fault(head.after(move, :head).spot, tail.spot, head.spine) is none)
    == is_possible(head, move)

  landing = head.after(move, :head).spot
  dx = landing.x - tail.spot.x
  dy = landing.y - tail.spot.y
  within_five(dx, dy)
}

// The same circle without its squares, which the prover finds much easier.
proof fn within_five(dx: Int, dy: Int) {
  claim (dx * dx + dy * dy <= 25)
    == (-5 <= dx <= 5 and dy == 0
      or -5 <= dy <= 5 and dx == 0
      or -4 <= dx <= 4 and -3 <= dy <= 3
      or -3 <= dx <= 3 and -4 <= dy <= 4)
}

// The lion stands facing east, with a square's space between its two poles.
pub fn Dance.new(pole_limit: PoleLimit? = none) -> Dance {
  head = Dancer { spot: Spot { x: 2, y: 0 }, facing: :east, spine: :east }
  tail = Dancer { ..head, spot: Spot { x: 0, y: 0 } }
  var poles = Map<Spot, Size>()
  poles[tail.spot] = 0
  poles[head.spot] = 0
  opening = Beat { head, tail, head_move: none, tail_move: none }
  Dance { beats: [opening], poles, pole_limit, next_tail: tail }
}

pub fn Dance.last_beat(self) -> Beat { @beats[@beats.size - 1] }

// How many poles would stand once both dancers had performed the move. The tail can't skip a move,
// so the head mustn't begin one that would leave the tail without a pole.
fn Dance.poles_needed(self, move: Move) -> Int {
  claim result == @poles_reserved_with(
    @last_beat().head.after(move, :head).spot,
    @next_tail.after(move, :tail).spot,
  )

  landings = Set.of([
    @next_tail.spot,
    @last_beat().head.after(move, :head).spot,
    @next_tail.after(move, :tail).spot,
  ])

  @poles.size + landings.count(spot => not @poles.has(spot))
}

// Adds a beat on which the head performs the move, or else says why it can't and changes nothing.
pub fn Dance.perform(edit self, move: Move) -> Refusal? {
  proved require @beats.size <= max_moves
  spec before = (old self).last_beat()
  spec has_run_out = result?.fault is some(:out_of_poles(_))
  spec landing = before.head.after(move, :head).spot
  spec needed = (old self).poles_reserved_with(landing, (old @next_tail).after(move, :tail).spot)
  claim @pole_limit == old @pole_limit
  claim if not has_run_out { result == refusal_of(before, move) }

  // The poles run out exactly when the move needs too many, and nothing else is wrong with it.
  claim has_run_out == (is_possible(before.head, move) and not fits(needed, @pole_limit))
  claim if result is some(refusal) and refusal.fault is :out_of_poles(limit) {
    @pole_limit == limit and refusal.landing == landing and refusal.tail == @next_tail.spot
  }

  claim if result is none {
    @poles_reserved() == needed and every spot: Spot {
      @is_reserved(spot)
        == ((old self).is_reserved(spot)
          or spot == @last_beat().head.spot
          or spot == @next_tail.spot)
    }
  }

  // Whatever `find_fault` says, the lion can do all that README.md promises, and no more.
  claim (result is none or has_run_out) == is_possible(before.head, move)
  claim if result is none {
    @beats == old @beats + [@last_beat()] and @last_beat().head_move == move
  } else {
    identical(self, old self)
  }

  last = @last_beat()
  head = last.head.after(move, :head)
  tail = @next_tail
  proof only_long_or_backward_leaps_fail(last.head, tail, move)
  if find_fault(head.spot, tail.spot, last.head.spine) is some(fault) {
    return Refusal { fault, landing: head.spot, tail: tail.spot }
  }

  if @pole_limit is some(limit) and @poles_needed(move) > limit {
    return Refusal { fault: :out_of_poles(limit), landing: head.spot, tail: tail.spot }
  }

  beat = Beat { head, tail, head_move: move, tail_move: last.head_move }
  add_beat(edit @beats, edit @poles, beat)
  @next_tail = tail.after(move, :tail)
  none
}

// The head holds still for a beat, if the tail has a move left to perform.
pub fn Dance.finish(edit self) {
  claim @last_beat().head_move is none and @last_beat().tail == old @next_tail
  claim @pole_limit == old @pole_limit and @poles.size == (old self).poles_reserved()
  claim @beats
    == if (old self).last_beat().head_move is none {
      old @beats
    } else {
      old @beats + [@last_beat()]
    }

  last = @last_beat()
  if last.head_move is none { return }
  beat = Beat { head: last.head, tail: @next_tail, head_move: none, tail_move: last.head_move }

  add_beat(edit @beats, edit @poles, beat)
}

fn add_beat(edit beats: List<Beat>, edit poles: Map<Spot, Size>, beat: Beat) {
  if not poles.has(beat.head.spot) { poles[beat.head.spot] = beats.size }
  if not poles.has(beat.tail.spot) { poles[beat.tail.spot] = beats.size }
  beats.push(beat)
}
