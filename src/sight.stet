// Sight lines through pairs of landmarks, and which side of one a square lies on.

// A square of the chart. Columns run from west to east, and rows from north to south.
pub data Square { column: Int, row: Int }

// `key` is the character that stands for the landmark on the chart and on the keyboard.
pub data Landmark { key: Char, name: Text, square: Square }

// A sight line with one side closed: the right-hand side, looking from `from` toward `to`. The line
// carries on past both landmarks.
pub data Edge { from: Landmark, to: Landmark } where from.square != to.square

// Returns none if the landmarks are in the same place, since they don't make a line.
pub fn Edge.through(from: Landmark, to: Landmark) -> Edge? {
  if from.square == to.square { none } else { Edge { from, to } }
}

// How far the square lies into the closed side, multiplied by the distance between the landmarks.
pub fn Edge.depth(self, square: Square) -> Int {
  a = @from.square
  b = @to.square
  (b.column - a.column) * (square.row - a.row) - (b.row - a.row) * (square.column - a.column)
}

// A square whose middle is exactly on the line is closed, so that two closures that share a sight
// line leave no gap between them.
pub fn Edge.closes(self, square: Square) -> Bool {
  claim result == (exact_depth(self, square) >= 0)

  @depth(square) >= 0
}

// Twice the signed area of the triangle that the square makes with the landmarks.
pub spec fn exact_depth(edge: Edge, square: Square) -> Int {
  a = edge.from.square
  b = edge.to.square
  (a.column * b.row - b.column * a.row)
    + (b.column * square.row - square.column * b.row)
    + (square.column * a.row - a.column * square.row)
}

pub proof fn passes_through_both_landmarks(edge: Edge) {
  claim exact_depth(edge, edge.from.square) == 0 and exact_depth(edge, edge.to.square) == 0
}

// The same line, with its other side closed.
pub fn Edge.flipped(self) -> Edge {
  claim every square: Square { exact_depth(result, square) == -exact_depth(self, square) }

  Edge { from: @to, to: @from }
}

// Whether the two closed sides face more than a right angle apart.
pub fn Edge.opposes(self, other: Edge) -> Bool {
  columns =
    (@to.square.column - @from.square.column) * (other.to.square.column - other.from.square.column)
  rows = (@to.square.row - @from.square.row) * (other.to.square.row - other.from.square.row)
  columns + rows < 0
}

// The distance between the landmarks, in squares.
pub fn Edge.length(self) -> F64 {
  F64(@to.square.column - @from.square.column).hypot(F64(@to.square.row - @from.square.row))
}

// Returns the sight line that passes closest to the square, or none if the landmarks make no line.
pub fn nearest_line(landmarks: [Landmark], square: Square) -> Edge? {
  var lines = List<Edge>()
  for at, from in landmarks {
    lines.append(landmarks[at + 1..].filter_map(to => Edge.through(from, to)))
  }

  copy lines.min_by(line => F64(line.depth(square).abs()) / line.length())
}

// `columns` and `rows` are one step in that direction.
pub table Compass | title: Str   | columns: Int | rows: Int {
  north           | "north"      | 0            | -1
  north_east      | "north-east" | 1            | -1
  east            | "east"       | 1            | 0
  south_east      | "south-east" | 1            | 1
  south           | "south"      | 0            | 1
  south_west      | "south-west" | -1           | 1
  west            | "west"       | -1           | 0
  north_west      | "north-west" | -1           | -1
}

// The point of the compass that leads most directly from the line into its closed side.
pub fn Edge.closed_side(self) -> Compass {
  // A boat that sails this way, from anywhere, is heading into the closed side and never out of it.
  claim every here: Square, there: Square {
    if there.column == here.column + result.columns and there.row == here.row + result.rows {
      exact_depth(self, there) > exact_depth(self, here)
    }
  }

  // It's within 23 degrees of heading straight in, so a line that runs north has no "north" side.
  claim is_nearly_straight_in(self, result)

  east = @from.square.row - @to.square.row
  south = @to.square.column - @from.square.column

  // 5/12 is the slope of 22.6 degrees, which is about halfway between two points of the compass.
  if east.abs() * 12 < south.abs() * 5 {
    return if south > 0 { :south } else { :north }
  }

  if south.abs() * 12 < east.abs() * 5 {
    return if east > 0 { :east } else { :west }
  }

  if south > 0 {
    return if east > 0 { :south_east } else { :south_west }
  }

  if east > 0 { :north_east } else { :north_west }
}

// 0.85 is the square of the cosine of 22.8 degrees.
spec fn is_nearly_straight_in(edge: Edge, heading: Compass) -> Bool {
  across = edge.to.square.column - edge.from.square.column
  down = edge.to.square.row - edge.from.square.row
  inward = across * heading.rows - down * heading.columns
  step = heading.columns * heading.columns + heading.rows * heading.rows
  inward * inward * 100 >= 85 * step * (across * across + down * down)
}
