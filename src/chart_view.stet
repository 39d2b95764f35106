// Draws the map, scaled to fit. Every layer has a glyph of its own, so it reads without color too.
import extra/tui { Color, Frame, Run, Style }
import ./calendar { Month }
import ./chart { Chart, Ground, Terrain }
import ./closure { Closure }
import ./impact
import ./sight { Edge, Landmark, Square }

// What's drawn over the terrain. Only closures and grounds that apply in one of `months` are shown.
pub data Layers {
  months: List<Month>,
  grounds: List<Ground> = [],
  closures: List<Closure> = [],
  lines: List<Edge> = [],
  active_line: Edge? = none,
  pointer: Square? = none,
}

data Cell { glyph: Char, style: Style }

const closed_color = Color.numbered(88)
const landmark_style = Style { color: :numbered(231), background: :numbered(16), bold: true }

fn cell(glyph: Char, color: u8, background: u8) -> Cell {
  Cell { glyph, style: Style { color: :numbered(color), background: :numbered(background) } }
}

table terrain_cell(terrain: Terrain) -> Cell {
  :land     => cell('░', 101, 144)
  :water    => cell(' ', 31, 24)
  :reef     => cell('*', 217, 31)
  :seagrass => cell('"', 120, 29)
}

fn closed(under: Cell, has_hatching: Bool) -> Cell {
  if has_hatching { return cell('/', 167, 88) }
  Cell { ..under, style: Style { ..under.style, background: closed_color } }
}

table ground_cell(is_lost: Bool) -> Cell {
  false => cell('o', 231, 61)
  true  => cell('x', 231, 160)
}

pub fn legend(has_grounds: Bool) -> List<Run> {
  var entries: List<(Cell, Text)> = [
    (terrain_cell(:reef), "reef"),
    (terrain_cell(:seagrass), "seagrass"),
    (closed(terrain_cell(:water), true), "closed"),
  ]
  if has_grounds {
    entries.append([(ground_cell(false), "kept"), (ground_cell(true), "lost")])
  }

  entries.flat_map(((sample, name)) => {
    [Run { text: "{sample.glyph}", style: sample.style }, Run { text: " {name} " }]
  })
}

// A character is about twice as tall as it's wide. So it spans `scale` squares from west to east,
// and twice as many from north to south.
data Projection { scale: F64 }

fn Projection.fit(chart: Chart, frame: Frame) -> Projection {
  across = F64(chart.columns()) / F64(frame.columns)
  down = F64(chart.rows()) / F64(frame.rows * 2)
  Projection { scale: max(across, down) }
}

// The middle of a character, in squares from the map's north-west corner.
fn Projection.point(self, column: Int, row: Int) -> (F64, F64) {
  ((F64(column) + 0.5) * @scale, (F64(row) + 0.5) * @scale * 2.0)
}

fn Projection.square(self, column: Int, row: Int) -> Square {
  (x, y) = @point(column, row)
  Square { column: whole(x), row: whole(y) }
}

fn Projection.position(self, square: Square) -> (Int, Int) {
  (whole((F64(square.column) + 0.5) / @scale), whole((F64(square.row) + 0.5) / @scale / 2.0))
}

// Returns the squares that each character spans, for the characters that have any.
fn Projection.blocks(self, chart: Chart, frame: Frame) -> Map<(Int, Int), Block> {
  across = spans(chart.columns(), frame.columns, @scale)
  var blocks = Map<(Int, Int), Block>()
  for row, (north, south) in spans(chart.rows(), frame.rows, @scale * 2.0) {
    for column, (west, east) in across {
      blocks[(column, row)] = Block { west, east, north, south }
    }
  }

  blocks
}

// Returns the first and the last square of each character along one side of the map. A character
// has the squares whose middles are in it, or failing that, the one that's under its own middle.
fn spans(squares: Size, characters: Size, scale: F64) -> Map<Int, (Int, Int)> {
  var found = Map<Int, (Int, Int)>()
  for square in 0..squares {
    found.get_or_insert(whole((F64(square) + 0.5) / scale), (square, square)).1 = square
  }

  for character in 0..characters {
    under = whole((F64(character) + 0.5) * scale)
    if under < squares and not found.has(character) { found[character] = (under, under) }
  }

  found
}

fn whole(coordinate: F64) -> Int {
  coordinate.floor().to_int() else panic("the scale is finite")
}

fn Projection.is_on_line(self, edge: Edge, column: Int, row: Int) -> Bool {
  (x, y) = @point(column, row)
  from = edge.from.square
  across = F64(edge.to.square.column - from.column)
  down = F64(edge.to.square.row - from.row)
  depth = across * (y - F64(from.row) - 0.5) - down * (x - F64(from.column) - 0.5)
  reach = max(across.abs() * 2.0, down.abs()) * @scale / 2.0
  -reach < depth <= reach
}

// A rectangle of the chart's squares, from its first column and row to its last.
data Block { west: Int, east: Int, north: Int, south: Int }

fn Block.any_square(self, chart: Chart, is_wanted: fn(Square, Terrain) -> Bool) -> Bool {
  for row in @north..=@south {
    for column in @west..=@east {
      if is_wanted(Square { column, row }, chart.terrain[row][column]) { return true }
    }
  }

  false
}

// Habitat shows however little of it there is. At the map's edge, the character's middle may be
// beyond its squares.
fn Block.terrain(self, chart: Chart, middle: Square) -> Terrain {
  if @any_square(chart, (_, terrain) => terrain == :reef) { return :reef }
  if @any_square(chart, (_, terrain) => terrain == :seagrass) { return :seagrass }
  chart.terrain[min(middle.row, @south)][min(middle.column, @east)]
}

fn Block.has_closed_water(self, chart: Chart, closures: [Closure]) -> Bool {
  closures.any(area => {
    area.is_in_force()
      and area.edges.all(edge => @is_reached_by(edge))
      and @any_square(chart, (square, terrain) => terrain != :land and area.contains(square))
  })
}

// This saves trying every square of a large map against every closure, each time that it's drawn.
fn Block.is_reached_by(self, edge: Edge) -> Bool {
  [@north, @south].any(row => [@west, @east].any(column => edge.closes(Square { column, row })))
}

// Habitat shows through every other character of a closure. But a closed character with none beside
// it is always hatched, or only its color would tell.
fn is_hatched(terrain: Terrain, column: Int, row: Int, shut: Set<(Int, Int)>) -> Bool {
  beside = [(column - 1, row), (column + 1, row), (column, row - 1), (column, row + 1)]
  terrain is :water | :land or (column + row) % 2 == 0 or not beside.any(place => shut.has(place))
}

pub fn draw(edit frame: Frame, chart: Chart, layers: Layers) {
  if frame.columns == 0 or frame.rows == 0 { return }

  projection = Projection.fit(chart, frame)
  grounds = layers.grounds.map(ground => (ground, Set.of(ground.squares)))
  in_season = layers.closures.filter(area => layers.months.any(month => area.months.has(month)))
  blocks = projection.blocks(chart, frame)
  shut = Set.of(blocks.filter_map((place, block) => {
    if block.has_closed_water(chart, in_season) { place } else { none }
  }))

  ground_marks = marks_of_grounds(projection, layers)
  for row in 0..frame.rows {
    for column in 0..frame.columns {
      square = projection.square(column, row)
      var fished = grounds.filter_map(((ground, squares)) => {
        if squares.has(square) { is_lost(square, ground, layers) } else { none }
      })

      if ground_marks.get((column, row)) is some(has_loss) { fished.push(has_loss) }

      var drawn = ground_cell(fished.has(true))
      if fished.is_empty() {
        terrain = (blocks.get((column, row)) else continue).terrain(chart, square)
        drawn = terrain_cell(terrain)
        if shut.has((column, row)) {
          drawn = closed(drawn, is_hatched(terrain, column, row, shut))
        }
      }

      drawn = with_lines(drawn, layers, edge => projection.is_on_line(edge, column, row))
      frame.put(column, row, "{drawn.glyph}", drawn.style)
    }
  }

  draw_landmarks(edit frame, chart.landmarks, projection)
  if layers.pointer is some(square) {
    (column, row) = projection.position(square)
    frame.put(column, row, "+", Style { ..landmark_style, reverse: true })
  }
}

// On a small screen a character spans several squares, and a narrow ground could miss the middle
// one. So this finds each character that has any square of a ground, and whether any of those is
// lost.
fn marks_of_grounds(projection: Projection, layers: Layers) -> Map<(Int, Int), Bool> {
  var marks = Map<(Int, Int), Bool>()
  for ground in layers.grounds {
    for square in ground.squares {
      lost = is_lost(square, ground, layers) else continue
      edit has_loss = marks.get_or_insert(projection.position(square), false)
      has_loss = has_loss or lost
    }
  }

  marks
}

// A landmark whose character is taken goes in the nearest free one of its row, if there is one.
fn draw_landmarks(edit frame: Frame, landmarks: [Landmark], projection: Projection) {
  var taken = Set<(Int, Int)>()
  for landmark in landmarks {
    (wanted, row) = projection.position(landmark.square)
    free = List.filled_by(frame.columns, at => at).filter(at => not taken.has((at, row)))
    column = free.min_by(at => (at - wanted).abs()) else wanted
    _ = taken.add((column, row))
    frame.put(column, row, "{landmark.key}", landmark_style)
  }
}

// Returns none if the ground isn't fished in any of the months that are shown.
fn is_lost(square: Square, ground: Ground, layers: Layers) -> Bool? {
  months = ground.months.filter(month => layers.months.has(month))
  if months.is_empty() { return none }
  months.any(month => impact.is_closed(square, month, ground.gear, layers.closures))
}

fn with_lines(under: Cell, layers: Layers, is_here: fn(Edge) -> Bool) -> Cell {
  if layers.active_line is some(edge) and is_here(edge) {
    return Cell { glyph: '•', style: Style { ..under.style, color: :numbered(226), bold: true } }
  }

  if not layers.lines.any(edge => is_here(edge)) { return under }
  Cell { glyph: '·', style: Style { ..under.style, color: :numbered(231), bold: true } }
}
