// Draws the map, scaled to fit. Every layer has a glyph of its own, so it reads without color too.
import extra/tui { Color, Frame, Run, Style }
import ./calendar { Month }
import ./chart { Chart, Ground, Terrain }
import ./closure { Closure }
import ./impact
import ./projection { Block, Place, Projection }
import ./sight { Edge, Landmark, Square }

// What's drawn over the terrain. Only closures and grounds that apply in one of `months` are shown.
pub data Layers {
  months: List<Month>,
  grounds: List<Ground> = [],
  closures: List<Closure> = [],
  lines: List<Edge> = [],
  active_line: Edge? = none,
  pointer: Square? = none,
}

data Cell { glyph: Char, style: Style }

// What becomes of a group's fishing somewhere, in the months that are shown.
type Fishing = kept | lost

const closed_color = Color.numbered(88)
const landmark_style = Style { color: :numbered(231), background: :numbered(16), bold: true }

fn cell(glyph: Char, color: u8, background: u8) -> Cell {
  Cell { glyph, style: Style { color: :numbered(color), background: :numbered(background) } }
}

table terrain_cell(terrain: Terrain) -> Cell {
  :land     => cell('░', 101, 144)
  :water    => cell(' ', 31, 24)
  :reef     => cell('*', 217, 31)
  :seagrass => cell('"', 120, 29)
}

fn closed(under: Cell, has_hatching: Bool) -> Cell {
  if has_hatching { return cell('/', 167, 88) }
  Cell { ..under, style: Style { ..under.style, background: closed_color } }
}

table ground_cell(fishing: Fishing) -> Cell {
  :kept => cell('o', 231, 61)
  :lost => cell('x', 231, 160)
}

pub fn legend(has_grounds: Bool) -> List<Run> {
  var entries: List<(Cell, Text)> = [
    (terrain_cell(:reef), "reef"),
    (terrain_cell(:seagrass), "seagrass"),
    (closed(terrain_cell(:water), true), "closed"),
  ]
  if has_grounds {
    entries.append([(ground_cell(:kept), "kept"), (ground_cell(:lost), "lost")])
  }

  entries.flat_map(((sample, name)) => {
    [Run { text: "{sample.glyph}", style: sample.style }, Run { text: " {name} " }]
  })
}

// From the bottom up, the layers are the terrain, closed water, the grounds, the sight lines, the
// landmarks and the pointer.
pub fn draw(edit frame: Frame, chart: Chart, layers: Layers) {
  if frame.columns == 0 or frame.rows == 0 { return }

  projection = Projection.fit(chart, frame)
  blocks = projection.blocks(chart, frame)
  shut = closed_places(chart, blocks, layers)
  grounds = fishing_by_place(projection, blocks, layers)
  for place, block in blocks {
    under = if grounds.get(place) is some(fishing) {
      ground_cell(fishing)
    } else {
      bare_cell(block.terrain(chart, projection.square(place)), place, shut)
    }

    drawn = with_lines(under, layers, edge => projection.is_on_line(edge, place))
    frame.put(place.0, place.1, "{drawn.glyph}", drawn.style)
  }

  draw_landmarks(edit frame, chart.landmarks, projection)
  if layers.pointer is some(square) {
    (column, row) = projection.position(square)
    frame.put(column, row, "+", Style { ..landmark_style, reverse: true })
  }
}

// Returns the characters that have any water that's closed in the months shown.
fn closed_places(chart: Chart, blocks: Map<Place, Block>, layers: Layers) -> Set<Place> {
  in_season = layers.closures.filter(area => layers.months.any(month => area.months.has(month)))
  Set.of(blocks.filter_map((place, block) => {
    if block.has_closed_water(chart, in_season) { place } else { none }
  }))
}

// A character with no ground on it.
fn bare_cell(terrain: Terrain, place: Place, shut: Set<Place>) -> Cell {
  if not shut.has(place) { return terrain_cell(terrain) }
  closed(terrain_cell(terrain), is_hatched(terrain, place, shut))
}

// Habitat shows through every other character of a closure. But a closed character with none beside
// it is always hatched, or only its color would tell.
fn is_hatched(terrain: Terrain, place: Place, shut: Set<Place>) -> Bool {
  (column, row) = place
  beside = [(column - 1, row), (column + 1, row), (column, row - 1), (column, row + 1)]
  terrain is :water | :land or (column + row) % 2 == 0 or not beside.any(other => shut.has(other))
}

// Returns the characters that show a ground. They're found from both ends:
// - from each square to its character, or a narrow ground could vanish from a small map;
// - from each character to the square under its middle, or a large map's grounds would have gaps.
//
// A Block would pick more. Where a character is narrower than a square but taller, it may have no
// square's middle, and yet its Block has two rows. Going by those would fatten the grounds.
fn fishing_by_place(
  projection: Projection,
  blocks: Map<Place, Block>,
  layers: Layers,
) -> Map<Place, Fishing> {
  squares = fishing_by_square(layers)
  var places = Map<Place, Fishing>()
  for square, fishing in squares { mark(edit places, projection.position(square), fishing) }
  for place, _ in blocks {
    if squares.get(projection.square(place)) is some(fishing) { mark(edit places, place, fishing) }
  }

  places
}

// Returns the squares that are fished in the months shown. One is lost if it's closed to any of its
// grounds' gear, in any of those months when that ground is fished.
fn fishing_by_square(layers: Layers) -> Map<Square, Fishing> {
  var squares = Map<Square, Fishing>()
  for ground in layers.grounds {
    months = ground.months.filter(month => layers.months.has(month))
    if months.is_empty() { continue }

    for square in ground.squares {
      is_lost = months.any(month => impact.is_closed(square, month, ground.gear, layers.closures))
      mark(edit squares, square, if is_lost { :lost } else { :kept })
    }
  }

  squares
}

// Where several marks fall together, a loss is never hidden by what's kept.
fn mark<K: Key + Plain>(edit marks: Map<K, Fishing>, key: K, fishing: Fishing) {
  edit marked = marks.get_or_insert(key, :kept)
  if fishing is :lost { marked = :lost }
}

// A landmark whose character is taken goes in the nearest free one of its row, if there is one.
fn draw_landmarks(edit frame: Frame, landmarks: [Landmark], projection: Projection) {
  var taken = Set<Place>()
  for landmark in landmarks {
    (wanted, row) = projection.position(landmark.square)
    free = List.filled_by(frame.columns, at => at).filter(at => not taken.has((at, row)))
    column = free.min_by(at => (at - wanted).abs()) else wanted
    _ = taken.add((column, row))
    frame.put(column, row, "{landmark.key}", landmark_style)
  }
}

fn with_lines(under: Cell, layers: Layers, is_here: fn(Edge) -> Bool) -> Cell {
  if layers.active_line is some(edge) and is_here(edge) {
    return Cell { glyph: '•', style: Style { ..under.style, color: :numbered(226), bold: true } }
  }

  if not layers.lines.any(edge => is_here(edge)) { return under }
  Cell { glyph: '·', style: Style { ..under.style, color: :numbered(231), bold: true } }
}
