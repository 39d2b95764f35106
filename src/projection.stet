// Which squares of the map lie under each character of the screen.
import extra/tui { Frame }
import ./chart { Chart, Terrain }
import ./closure { Closure }
import ./sight { Edge, Square }

// The column and row of a character.
pub type Place = (Int, Int)

// A character is about twice as tall as it's wide. So it spans `scale` squares from west to east,
// and twice as many from north to south.
pub type Projection { scale: F64 }

pub fn Projection.fit(chart: Chart, frame: Frame) -> Projection {
  across = F64(chart.columns()) / F64(frame.columns)
  down = F64(chart.rows()) / F64(frame.rows * 2)
  Projection { scale: max(across, down) }
}

// The middle of a character, in squares from the map's north-west corner.
fn Projection.point(self, place: Place) -> (F64, F64) {
  (column, row) = place
  ((F64(column) + 0.5) * @scale, (F64(row) + 0.5) * @scale * 2.0)
}

// The square under the middle of a character, which may be off the map.
pub fn Projection.square(self, place: Place) -> Square {
  (x, y) = @point(place)
  Square { column: whole(x), row: whole(y) }
}

// The character that has the middle of a square.
pub fn Projection.position(self, square: Square) -> Place {
  (whole((F64(square.column) + 0.5) / @scale), whole((F64(square.row) + 0.5) / @scale / 2.0))
}

// Returns the squares that each character spans, for the characters that have any.
pub fn Projection.blocks(self, chart: Chart, frame: Frame) -> Map<Place, Block> {
  across = spans(chart.columns(), frame.columns, @scale)
  var blocks = Map<Place, Block>()
  for row, (north, south) in spans(chart.rows(), frame.rows, @scale * 2.0) {
    for column, (west, east) in across {
      blocks[(column, row)] = Block { west, east, north, south }
    }
  }

  blocks
}

// Returns the first and the last square of each character along one side of the map. A character
// has the squares whose middles are in it, or failing that, the one that's under its own middle.
fn spans(squares: Size, characters: Size, scale: F64) -> Map<Int, (Int, Int)> {
  var found = Map<Int, (Int, Int)>()
  for square in 0..squares {
    found.get_or_insert(whole((F64(square) + 0.5) / scale), (square, square)).1 = square
  }

  for character in 0..characters {
    under = whole((F64(character) + 0.5) * scale)
    if under < squares and not found.has(character) { found[character] = (under, under) }
  }

  found
}

fn whole(coordinate: F64) -> Int {
  coordinate.floor().to_int() else panic("the scale is finite")
}

pub fn Projection.is_on_line(self, edge: Edge, place: Place) -> Bool {
  (x, y) = @point(place)
  from = edge.from.square
  across = F64(edge.to.square.column - from.column)
  down = F64(edge.to.square.row - from.row)
  depth = across * (y - F64(from.row) - 0.5) - down * (x - F64(from.column) - 0.5)
  reach = max(across.abs() * 2.0, down.abs()) * @scale / 2.0
  -reach < depth <= reach
}

// A rectangle of the chart's squares, from its first column and row to its last.
pub type Block { west: Int, east: Int, north: Int, south: Int }

fn Block.any_square(self, chart: Chart, is_wanted: fn(Square, Terrain) -> Bool) -> Bool {
  for row in @north..=@south {
    for column in @west..=@east {
      if is_wanted(Square { column, row }, chart.terrain[row][column]) { return true }
    }
  }

  false
}

// Habitat shows however little of it there is. At the map's edge, the character's middle may be
// beyond its squares.
pub fn Block.terrain(self, chart: Chart, middle: Square) -> Terrain {
  if @any_square(chart, (_, terrain) => terrain == :reef) { return :reef }
  if @any_square(chart, (_, terrain) => terrain == :seagrass) { return :seagrass }
  chart.terrain[min(middle.row, @south)][min(middle.column, @east)]
}

pub fn Block.has_closed_water(self, chart: Chart, closures: [Closure]) -> Bool {
  closures.any(area => {
    area.is_in_force()
      and area.edges.all(edge => @is_reached_by(edge))
      and @any_square(chart, (square, terrain) => terrain != :land and area.contains(square))
  })
}

// Whether the edge closes any of the squares. An edge is straight, so no square of a rectangle lies
// further into its closed side than the furthest corner does, and the corners are enough to try.
// This saves trying every square of a large map against every closure, each time that it's drawn.
fn Block.is_reached_by(self, edge: Edge) -> Bool {
  [@north, @south].any(row => [@west, @east].any(column => edge.closes(Square { column, row })))
}
