// Draws the map, scaled to fit. Every layer has a glyph of its own, so it reads without color too.
import extra/tui { Color, Frame, Run, Style }
import ./calendar { Month }
import ./chart { Chart, Ground, Terrain }
import ./closure { Closure }
import ./impact
import ./projection { Projection }
import ./sight { Edge, Landmark, Square }

// What's drawn over the terrain. Only closures and grounds that apply in one of `months` are shown.
pub data Layers {
  months: List<Month>,
  grounds: List<Ground> = [],
  closures: List<Closure> = [],
  lines: List<Edge> = [],
  active_line: Edge? = none,
  pointer: Square? = none,
}

data Cell { glyph: Char, style: Style }

const closed_color = Color.numbered(88)
const landmark_style = Style { color: :numbered(231), background: :numbered(16), bold: true }

fn cell(glyph: Char, color: u8, background: u8) -> Cell {
  Cell { glyph, style: Style { color: :numbered(color), background: :numbered(background) } }
}

table terrain_cell(terrain: Terrain) -> Cell {
  :land     => cell('░', 101, 144)
  :water    => cell(' ', 31, 24)
  :reef     => cell('*', 217, 31)
  :seagrass => cell('"', 120, 29)
}

fn closed(under: Cell, has_hatching: Bool) -> Cell {
  if has_hatching { return cell('/', 167, 88) }
  Cell { ..under, style: Style { ..under.style, background: closed_color } }
}

table ground_cell(is_lost: Bool) -> Cell {
  false => cell('o', 231, 61)
  true  => cell('x', 231, 160)
}

pub fn legend(has_grounds: Bool) -> List<Run> {
  var entries: List<(Cell, Text)> = [
    (terrain_cell(:reef), "reef"),
    (terrain_cell(:seagrass), "seagrass"),
    (closed(terrain_cell(:water), true), "closed"),
  ]
  if has_grounds {
    entries.append([(ground_cell(false), "kept"), (ground_cell(true), "lost")])
  }

  entries.flat_map(((sample, name)) => {
    [Run { text: "{sample.glyph}", style: sample.style }, Run { text: " {name} " }]
  })
}

// Habitat shows through every other character of a closure. But a closed character with none beside
// it is always hatched, or only its color would tell.
fn is_hatched(terrain: Terrain, column: Int, row: Int, shut: Set<(Int, Int)>) -> Bool {
  beside = [(column - 1, row), (column + 1, row), (column, row - 1), (column, row + 1)]
  terrain is :water | :land or (column + row) % 2 == 0 or not beside.any(place => shut.has(place))
}

pub fn draw(edit frame: Frame, chart: Chart, layers: Layers) {
  if frame.columns == 0 or frame.rows == 0 { return }

  projection = Projection.fit(chart, frame)
  grounds = layers.grounds.map(ground => (ground, Set.of(ground.squares)))
  in_season = layers.closures.filter(area => layers.months.any(month => area.months.has(month)))
  blocks = projection.blocks(chart, frame)
  shut = Set.of(blocks.filter_map((place, block) => {
    if block.has_closed_water(chart, in_season) { place } else { none }
  }))

  ground_marks = marks_of_grounds(projection, layers)
  for row in 0..frame.rows {
    for column in 0..frame.columns {
      square = projection.square(column, row)
      var fished = grounds.filter_map(((ground, squares)) => {
        if squares.has(square) { is_lost(square, ground, layers) } else { none }
      })

      if ground_marks.get((column, row)) is some(has_loss) { fished.push(has_loss) }

      var drawn = ground_cell(fished.has(true))
      if fished.is_empty() {
        terrain = (blocks.get((column, row)) else continue).terrain(chart, square)
        drawn = terrain_cell(terrain)
        if shut.has((column, row)) {
          drawn = closed(drawn, is_hatched(terrain, column, row, shut))
        }
      }

      drawn = with_lines(drawn, layers, edge => projection.is_on_line(edge, column, row))
      frame.put(column, row, "{drawn.glyph}", drawn.style)
    }
  }

  draw_landmarks(edit frame, chart.landmarks, projection)
  if layers.pointer is some(square) {
    (column, row) = projection.position(square)
    frame.put(column, row, "+", Style { ..landmark_style, reverse: true })
  }
}

// On a small screen a character spans several squares, and a narrow ground could miss the middle
// one. So this finds each character that has any square of a ground, and whether any of those is
// lost.
fn marks_of_grounds(projection: Projection, layers: Layers) -> Map<(Int, Int), Bool> {
  var marks = Map<(Int, Int), Bool>()
  for ground in layers.grounds {
    for square in ground.squares {
      lost = is_lost(square, ground, layers) else continue
      edit has_loss = marks.get_or_insert(projection.position(square), false)
      has_loss = has_loss or lost
    }
  }

  marks
}

// A landmark whose character is taken goes in the nearest free one of its row, if there is one.
fn draw_landmarks(edit frame: Frame, landmarks: [Landmark], projection: Projection) {
  var taken = Set<(Int, Int)>()
  for landmark in landmarks {
    (wanted, row) = projection.position(landmark.square)
    free = List.filled_by(frame.columns, at => at).filter(at => not taken.has((at, row)))
    column = free.min_by(at => (at - wanted).abs()) else wanted
    _ = taken.add((column, row))
    frame.put(column, row, "{landmark.key}", landmark_style)
  }
}

// Returns none if the ground isn't fished in any of the months that are shown.
fn is_lost(square: Square, ground: Ground, layers: Layers) -> Bool? {
  months = ground.months.filter(month => layers.months.has(month))
  if months.is_empty() { return none }
  months.any(month => impact.is_closed(square, month, ground.gear, layers.closures))
}

fn with_lines(under: Cell, layers: Layers, is_here: fn(Edge) -> Bool) -> Cell {
  if layers.active_line is some(edge) and is_here(edge) {
    return Cell { glyph: '•', style: Style { ..under.style, color: :numbered(226), bold: true } }
  }

  if not layers.lines.any(edge => is_here(edge)) { return under }
  Cell { glyph: '·', style: Style { ..under.style, color: :numbered(231), bold: true } }
}
