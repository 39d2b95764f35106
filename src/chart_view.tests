import random
import ./samples { area, area_on, cove, lagoon }

// Draws the cove with two characters for each square.
fn picture(layers: Layers) -> List<Text> {
  var frame = Frame.new((12, 4))
  draw(edit frame, cove(), layers)
  frame.text().lines().map(line => "{line}")
}

test "the terrain and the landmarks are drawn" {
  expect picture(Layers { months: Month.all })
    == [`░░░░░A░░░░░C`, `****  **""""`, `****  **""""`, `░░░░░B░░░░░░`]
}

test "closed water is hatched, in the months when it's closed" {
  closures = [area("AB", [:may], ["nets"])]
  expect picture(Layers { months: [:may], closures })[1] == `*/*///**""""`
  expect picture(Layers { months: [:june], closures })[1] == `****  **""""`
}

test "a group's grounds are drawn in their season, as kept or lost" {
  layers = Layers {
    months: [:february],
    grounds: cove().groups[0].grounds,
    closures: [area("AB", [:february], ["nets"])],
  }

  expect picture(layers)[1] == "xxxx//oooooo"
  expect picture(Layers { ..layers, months: [:january] })[1] == `oooo  **""""`
}

test "a square is drawn as lost if it's lost with any gear, in any month that's shown" {
  grounds = cove().groups[0].grounds + cove().groups[1].grounds
  closures = [area("AB", [:february], [each("nets", "traps")])]
  expect picture(Layers { months: Month.all, grounds, closures })[1] == "xxxx//oooooo"
}

test "a sight line runs through its landmarks" {
  line = area("BA", [], []).edges[0]
  expect picture(Layers { months: [], active_line: line })[1] == `**** •**""""`
}

test "the map can be drawn at any size" {
  var frame = Frame.new((each(0, 1, 7, 200), each(0, 1, 3, 60)))
  draw(edit frame, cove(), Layers { months: Month.all, pointer: Square { column: 5, row: 3 } })
  expect frame.text().contains("+") == (frame.columns > 0 and frame.rows > 0)
}

// Draws the cove with two rows of squares in each row of characters, as a small screen would.
fn small_picture(chart: Chart, layers: Layers) -> Text {
  var frame = Frame.new((6, 2))
  draw(edit frame, chart, layers)
  frame.text()
}

test "a ground that's one square high is drawn on a small screen" {
  channel = Ground.new(Set.of([Square { column: 1, row: 2 }]), "nets", [:may], 10)
  expect small_picture(cove(), Layers { months: Month.all, grounds: [channel] }).contains("o")
}

test "a landmark isn't hidden by its neighbor on a small screen" {
  var chart = cove()
  chart.landmarks[1].square = Square { column: 2, row: 1 }
  expect small_picture(chart, Layers { months: Month.all }).contains("A")
}

type Extent = Int where 5 <= it <= 45

test "at any scale, every landmark is drawn, and any square of a ground" (
  columns: Extent,
  rows: u8,
) {
  chart = lagoon()
  var frame = Frame.new((columns, 1 + rows % 15))
  draw(edit frame, chart, Layers { months: Month.all })
  for landmark in chart.landmarks { expect frame.text().count("{landmark.key}") == 1 }

  west = area_on(chart, "AB", [:may], ["nets"])
  for square in chart.sea() {
    grounds = [Ground.new(Set.of([square]), "nets", [:may], 10)]
    var bare = Frame.new((frame.columns, frame.rows))
    draw(
      edit bare,
      Chart { ..chart, landmarks: [] },
      Layers { months: [:may], grounds, closures: [west] },
    )
    expect (bare.text().contains("x"), bare.text().contains("o"))
      == (square.column <= 4, square.column > 4)
  }
}

// Mostly one terrain, so that the others come in small patches.
fn random_chart(edit chance: random.Rng) -> Chart {
  columns = 1 + chance.below(16)
  usual = Terrain.all[chance.below(4)]
  terrain = List.filled_by(1 + chance.below(16), _ => {
    List.filled_by(columns, _ => Terrain.all.get(chance.below(20)) else usual)
  })

  Chart { title: "Sea", terrain, landmarks: [], gear: ["nets"], groups: [] }
}

fn edge_between(from: Square, to: Square) -> Edge {
  Edge {
    from: Landmark { key: 'A', name: "a", square: from },
    to: Landmark { key: 'B', name: "b", square: to },
  }
}

// Both sides of a row and of a column close just the square where they cross.
fn only(square: Square) -> Closure {
  across = edge_between(square, Square { ..square, column: -1 })
  down = edge_between(square, Square { ..square, row: -1 })
  Closure {
    edges: [across, across.flipped(), down, down.flipped()],
    months: [:may],
    gear: ["nets"],
  }
}

fn random_closure(chart: Chart, edit chance: random.Rng) -> Closure {
  edges = List.filled_by(1 + chance.below(3), _ => {
    from = Square { column: chance.below(chart.columns()), row: chance.below(chart.rows()) }
    line = edge_between(from, Square { column: chance.below(40) - 12, row: -1 })
    if chance.below(2) == 0 { line } else { line.flipped() }
  })

  Closure { edges, months: [[Month.may, Month.june][chance.below(2)]], gear: ["nets"] }
}

fn cells_drawn(chart: Chart, layers: Layers, size: (Int, Int)) -> Map<(Int, Int), Cell> {
  var frame = Frame.new(size), cells = Map<(Int, Int), Cell>()
  draw(edit frame, chart, layers)
  for row, runs in frame.runs() {
    for column, drawn in runs.flat_map(run => run.text.char_list()
        .map(glyph => Cell { glyph, style: run.style })) {
      cells[(column, row)] = drawn
    }
  }

  cells
}

// A square is in the character where the pointer is drawn when it's on that square.
fn squares_by_character(chart: Chart, size: (Int, Int)) -> Map<(Int, Int), List<Square>> {
  var spanned = Map<(Int, Int), List<Square>>()
  for square in chart.squares_of(Terrain.all) {
    for place, drawn in cells_drawn(chart, Layers { months: [], pointer: square }, size) {
      if drawn.glyph == '+' { spanned.get_or_insert(place, []).push(square) }
    }
  }

  spanned
}

test "on a small map, each character shows the habitat and the closed water that it spans" (
  seed: u64,
) {
  set_time_limit(120s)
  var chance = random.new(seed)
  chart = random_chart(edit chance)
  closures = List.filled_by(chance.below(4), _ => random_closure(chart, edit chance))
  size = (1 + chance.below(chart.columns()), 1 + chance.below(8))
  open = cells_drawn(chart, Layers { months: [:may] }, size)
  shown = cells_drawn(chart, Layers { months: [:may], closures }, size)
  for place, squares in squares_by_character(chart, size) {
    kinds = squares.filter_map(square => chart.terrain_at(square))
    glyph = open.get(place)?.glyph else ' '
    expect (glyph == '*') == kinds.has(:reef)
    expect (glyph == '"') == (kinds.has(:seagrass) and not kinds.has(:reef))
    expect (shown.get(place)?.style.background == closed_color) == squares.any(square => {
      chart.terrain_at(square) != :land and impact.is_closed(square, :may, "nets", closures)
    })
  }
}

test "at any scale and without color, one square of reef or of closed water shows" (seed: u64) {
  var chance = random.new(seed)
  var chart = random_chart(edit chance)
  for edit row in chart.terrain {
    for edit terrain in row {
      if terrain == :reef { terrain = :water }
    }
  }

  square = Square { column: chance.below(chart.columns()), row: chance.below(chart.rows()) }
  size = (1 + chance.below(30), 1 + chance.below(12))
  for terrain in Terrain.all {
    chart.terrain[square.row][square.column] = terrain
    open = cells_drawn(chart, Layers { months: [:may] }, size)
    shown = cells_drawn(chart, Layers { months: [:may], closures: [only(square)] }, size)
    expect open.any((_, drawn) => drawn.glyph == '*') == (terrain == :reef)
    expect shown.any((_, drawn) => drawn.glyph == '/') == (terrain != :land)
  }
}
