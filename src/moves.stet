// The moves, and what each does to one dancer.
import ./floor { Heading, Side, Spot, turned }

// How many squares a leap crosses. Whether the costume allows it is decided in the dance.
pub type LeapLength = u32 where it >= 2

pub type Move =
  | step              // one square ahead
  | leap(LeapLength)  // that many squares ahead
  | turn(Side)        // a quarter turn on the spot
  | wheel(Side)       // a quarter circle round the lion's middle
  | rear              // up on one leg

// `reach` is how many squares in front of the lion's middle the dancer stands.
pub table Role | reach: Int {
  head         | 1
  tail         | -1
}

// `facing` is where the dancer's next step goes, and `spine` is the way that the lion lies, from
// tail to head. A turn changes only the first, so that the lion then travels sideways.
pub data Dancer { spot: Spot, facing: Heading, spine: Heading }

pub fn Dancer.after(self, move: Move, role: Role) -> Dancer {
  // A wheel leaves the lion's middle where it was, and other moves carry it straight ahead.
  spec ahead = squares_ahead(move)
  claim middle_x(result, role) == middle_x(self, role) + ahead * @facing.dx
  claim middle_y(result, role) == middle_y(self, role) + ahead * @facing.dy
  claim result.facing
    == if move is :turn(side) | :wheel(side) { turned(@facing, side) } else { @facing }
  claim result.spine == if move is :wheel(side) { turned(@spine, side) } else { @spine }

  match move {
    :step => Dancer { ..self, spot: @spot.toward(@facing, 1) }
    :leap(squares) => Dancer { ..self, spot: @spot.toward(@facing, squares) }
    :turn(side) => Dancer { ..self, facing: turned(@facing, side) }
    :wheel(side) => {
      middle = @spot.toward(@spine, -role.reach)
      spine = turned(@spine, side)
      Dancer { spot: middle.toward(spine, role.reach), facing: turned(@facing, side), spine }
    }
    :rear => self
  }
}

pub spec fn squares_ahead(move: Move) -> Int {
  match move {
    :step => 1
    :leap(squares) => squares
    :turn(_) | :wheel(_) | :rear => 0
  }
}

// The head stands a square in front of the lion's middle, and the tail a square behind it.
spec fn middle_x(dancer: Dancer, role: Role) -> Int {
  if role is :head { dancer.spot.x - dancer.spine.dx } else { dancer.spot.x + dancer.spine.dx }
}

spec fn middle_y(dancer: Dancer, role: Role) -> Int {
  if role is :head { dancer.spot.y - dancer.spine.dy } else { dancer.spot.y + dancer.spine.dy }
}

// The move as it's written in a routine.
pub fn Move.words(self) -> Text {
  match self {
    :step => "step"
    :leap(squares) => "leap {squares}"
    :turn(side) => "turn {side.name}"
    :wheel(side) => "wheel {side.name}"
    :rear => "rear"
  }
}
