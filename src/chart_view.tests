import ./samples { area, area_on, cove, lagoon }

// Draws the cove with two characters for each square.
fn picture(layers: Layers) -> List<Text> {
  var frame = Frame.new((12, 4))
  draw(edit frame, cove(), layers)
  frame.text().lines().map(line => "{line}")
}

test "the terrain and the landmarks are drawn" {
  expect picture(Layers { months: Month.all })
    == [`░░░░░A░░░░░C`, `****  **""""`, `****  **""""`, `░░░░░B░░░░░░`]
}

test "closed water is hatched, in the months when it's closed" {
  closures = [area("AB", [:may], ["nets"])]
  expect picture(Layers { months: [:may], closures })[1] == `*/*///**""""`
  expect picture(Layers { months: [:june], closures })[1] == `****  **""""`
}

test "a group's grounds are drawn in their season, as kept or lost" {
  layers = Layers {
    months: [:february],
    grounds: cove().groups[0].grounds,
    closures: [area("AB", [:february], ["nets"])],
  }

  expect picture(layers)[1] == "xxxx//oooooo"
  expect picture(Layers { ..layers, months: [:january] })[1] == `oooo  **""""`
}

test "a square is drawn as lost if it's lost with any gear, in any month that's shown" {
  grounds = cove().groups[0].grounds + cove().groups[1].grounds
  closures = [area("AB", [:february], [each("nets", "traps")])]
  expect picture(Layers { months: Month.all, grounds, closures })[1] == "xxxx//oooooo"
}

test "a sight line runs through its landmarks" {
  line = area("BA", [], []).edges[0]
  expect picture(Layers { months: [], active_line: line })[1] == `**** •**""""`
}

test "the map can be drawn at any size" {
  var frame = Frame.new((each(0, 1, 7, 200), each(0, 1, 3, 60)))
  draw(edit frame, cove(), Layers { months: Month.all, pointer: Square { column: 5, row: 3 } })
  expect frame.text().contains("+") == (frame.columns > 0 and frame.rows > 0)
}

// Draws the cove with two rows of squares in each row of characters, as a small screen would.
fn small_picture(chart: Chart, layers: Layers) -> Text {
  var frame = Frame.new((6, 2))
  draw(edit frame, chart, layers)
  frame.text()
}

test "a ground that's one square high is drawn on a small screen" {
  channel = Ground.new(Set.of([Square { column: 1, row: 2 }]), "nets", [:may], 10)
  expect small_picture(cove(), Layers { months: Month.all, grounds: [channel] }).contains("o")
}

test "a landmark isn't hidden by its neighbor on a small screen" {
  var chart = cove()
  chart.landmarks[1].square = Square { column: 2, row: 1 }
  expect small_picture(chart, Layers { months: Month.all }).contains("A")
}

type Extent = Int where 5 <= it <= 45

test "at any scale, every landmark is drawn, and any square of a ground" (
  columns: Extent,
  rows: u8,
) {
  chart = lagoon()
  var frame = Frame.new((columns, 1 + rows % 15))
  draw(edit frame, chart, Layers { months: Month.all })
  for landmark in chart.landmarks { expect frame.text().count("{landmark.key}") == 1 }

  west = area_on(chart, "AB", [:may], ["nets"])
  for square in chart.sea() {
    grounds = [Ground.new(Set.of([square]), "nets", [:may], 10)]
    var bare = Frame.new((frame.columns, frame.rows))
    draw(
      edit bare,
      Chart { ..chart, landmarks: [] },
      Layers { months: [:may], grounds, closures: [west] },
    )
    expect (bare.text().contains("x"), bare.text().contains("o"))
      == (square.column <= 4, square.column > 4)
  }
}
