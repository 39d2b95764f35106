// Sight lines through pairs of landmarks, and which side of one a square lies on.

// A square of the chart. Columns run from west to east, and rows from north to south.
pub data Square { column: Int, row: Int }

// `key` is the character that stands for the landmark on the chart and on the keyboard.
pub data Landmark { key: Char, name: Text, square: Square }

// A sight line with one side closed: the right-hand side, looking from `from` toward `to`. The line
// carries on past both landmarks.
pub data Edge { from: Landmark, to: Landmark } where from.square != to.square

// Returns none if the landmarks are in the same place, since they don't make a line.
pub fn Edge.through(from: Landmark, to: Landmark) -> Edge? {
  if from.square == to.square { none } else { Edge { from, to } }
}

// How far the square lies into the closed side, multiplied by the distance between the landmarks.
pub fn Edge.depth(self, square: Square) -> Int {
  a = @from.square
  b = @to.square
  (b.column - a.column) * (square.row - a.row) - (b.row - a.row) * (square.column - a.column)
}

// A square whose middle is exactly on the line is closed, so that two closures that share a sight
// line leave no gap between them.
pub fn Edge.closes(self, square: Square) -> Bool { @depth(square) >= 0 }

// The same line, with its other side closed.
pub fn Edge.flipped(self) -> Edge { Edge { from: @to, to: @from } }

// The distance between the landmarks, in squares.
pub fn Edge.length(self) -> F64 {
  F64(@to.square.column - @from.square.column).hypot(F64(@to.square.row - @from.square.row))
}

// Returns the sight line that passes closest to the square, or none if the landmarks make no line.
pub fn nearest_line(landmarks: [Landmark], square: Square) -> Edge? {
  var lines = List<Edge>()
  for at, from in landmarks {
    lines.append(landmarks[at + 1..].filter_map(to => Edge.through(from, to)))
  }

  copy lines.min_by(line => F64(line.depth(square).abs()) / line.length())
}
