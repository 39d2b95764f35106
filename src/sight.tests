type Coordinate = Int where 0 <= it <= 9
data Spot { column: Coordinate, row: Coordinate }

fn mark(key: Char, column: Int, row: Int) -> Landmark {
  Landmark { key, name: "{key}", square: Square { column, row } }
}

test "looking east, the south is closed, and so is the line, even beyond its landmarks" {
  edge = Edge { from: mark('A', 2, 5), to: mark('B', 4, 5) }
  column = each(0, 3, 9)
  expect edge.closes(Square { column, row: 6 }) and edge.closes(Square { column, row: 5 })
  expect not edge.closes(Square { column, row: 4 })
}

test "the two sides of a line leave no gap, and share only the line" (a: Spot, b: Spot, at: Spot) {
  edge = Edge.through(mark('A', a.column, a.row), mark('B', b.column, b.row)) else return
  square = Square { column: at.column, row: at.row }
  expect edge.closes(square) or edge.flipped().closes(square)
  expect (edge.closes(square) and edge.flipped().closes(square)) == (edge.depth(square) == 0)
}

test "a square snaps to the nearest line, however far apart its landmarks are" {
  landmarks = [mark('A', 0, 0), mark('B', 90, 0), mark('C', 0, 1)]
  line = nearest_line(landmarks, Square { column: 5, row: -2 }) else panic("no line")
  expect (line.from.key, line.to.key) == ('A', 'B')
  expect nearest_line(landmarks[..1], Square { column: 5, row: 2 }) is none
}

test "the closed side is named by the nearest point of the compass" {
  ends = [(9, 1), (5, 6), (-1, 9), (-5, 4), (-9, 0), (-1, -1), (0, -1), (2, -1)]
  expect ends.map(end => Edge { from: mark('A', 0, 0), to: mark('B', end.0, end.1) }.closed_side())
    == [:south, :south_west, :west, :north_west, :north, :north_east, :east, :south_east]
}
