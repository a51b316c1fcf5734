// The floor is squared like the paper, and poles stand where its lines cross.

pub const metres_per_square = 0.5

// x counts squares to the east, and y counts them to the north.
pub data Spot { x: Int, y: Int }

pub type Side = left | right

pub table Heading | dx: Int | dy: Int {
  east            | 1       | 0
  north           | 0       | 1
  west            | -1      | 0
  south           | 0       | -1
}

pub table turned(heading: Heading, side: Side) -> Heading {
  :east  | :left  => :north
  :north | :left  => :west
  :west  | :left  => :south
  :south | :left  => :east
  :east  | :right => :south
  :north | :right => :east
  :west  | :right => :north
  :south | :right => :west
}

// Left is a quarter turn anticlockwise, and right undoes it.
claim every heading: Heading {
  turned(heading, :left).dx == -heading.dy
    and turned(heading, :left).dy == heading.dx
    and turned(turned(heading, :left), :right) == heading
}

// A negative number of squares goes backward.
pub fn Spot.toward(self, heading: Heading, squares: Int) -> Spot {
  match heading {
    :east => Spot { x: @x + squares, y: @y }
    :north => Spot { x: @x, y: @y + squares }
    :west => Spot { x: @x - squares, y: @y }
    :south => Spot { x: @x, y: @y - squares }
  }
}

// For measuring and drawing. The rules of the dance use whole numbers.
pub fn Spot.metres_to(self, other: Spot) -> F64 {
  F64(other.x - @x).hypot(F64(other.y - @y)) * metres_per_square
}

expect Spot { x: 1, y: 1 }.toward(:south, 3) == Spot { x: 1, y: -2 }
expect Spot { x: 1, y: 1 }.metres_to(Spot { x: 4, y: -3 }) == 2.5
