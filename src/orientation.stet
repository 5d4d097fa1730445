// The eight ways to lay a square tile down, and how they combine.

// The flips are done in the order of the fields. The diagonal one swaps the x and y axes.
pub data Orientation { diagonal: Bool = false, horizontal: Bool = false, vertical: Bool = false }

pub const upright = Orientation {}

// The words that a designer writes after a tile, as in `ramp:h`. Rotations are clockwise.
pub table Turn | orientation: Orientation {
  h            | Orientation { horizontal: true }
  v            | Orientation { vertical: true }
  d            | Orientation { diagonal: true }
  r90          | Orientation { diagonal: true, horizontal: true }
  r180         | Orientation { horizontal: true, vertical: true }
  r270         | Orientation { diagonal: true, vertical: true }
}

// Returns the one orientation that has the effect of this one followed by `next`.
pub fn Orientation.then(self, next: Orientation) -> Orientation {
  claim every point: Point { result.moves(point) == next.moves(@moves(point)) }

  // A diagonal flip turns an earlier horizontal flip into a vertical one, and the other way round.
  horizontal = if next.diagonal { @vertical } else { @horizontal }
  vertical = if next.diagonal { @horizontal } else { @vertical }
  Orientation {
    diagonal: @diagonal != next.diagonal,
    horizontal: horizontal != next.horizontal,
    vertical: vertical != next.vertical,
  }
}

// Returns the shortest list of turns that gives this orientation.
pub fn Orientation.turns(self) -> List<Turn> {
  if self == upright { return [] }
  if Turn.all.first_where(turn => turn.orientation == self) is some(turn) { return [turn] }
  [:d, :r180]
}

// A point of a picture, measured from its center, with x to the right and y down.
pub spec data Point { x: Int, y: Int }

// Where a point of a picture ends up when the picture is laid down this way.
pub spec fn Orientation.moves(self, point: Point) -> Point {
  x = if @diagonal { point.y } else { point.x }
  y = if @diagonal { point.x } else { point.y }
  Point { x: if @horizontal { -x } else { x }, y: if @vertical { -y } else { y } }
}

// Which point of a picture ends up at `point`.
pub spec fn Orientation.source_of(self, point: Point) -> Point {
  claim @moves(result) == point

  x = if @horizontal { -point.x } else { point.x }
  y = if @vertical { -point.y } else { point.y }
  if @diagonal { Point { x: y, y: x } } else { Point { x, y } }
}

// Each word does what its name says.
pub proof fn turns_match_their_names(point: Point) {
  claim upright.moves(point) == point
  claim Turn.h.orientation.moves(point) == Point { x: -point.x, y: point.y }
  claim Turn.v.orientation.moves(point) == Point { x: point.x, y: -point.y }
  claim Turn.d.orientation.moves(point) == Point { x: point.y, y: point.x }
  claim Turn.r90.orientation.moves(point) == Point { x: -point.y, y: point.x }
  claim Turn.r180.orientation.moves(point) == Point { x: -point.x, y: -point.y }
  claim Turn.r270.orientation.moves(point) == Point { x: point.y, y: -point.x }
}
