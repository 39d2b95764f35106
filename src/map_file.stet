// Reads a map file. README.md describes the format.
import ./calendar
import ./chart { Chart, Ground, Group, Kilograms, Terrain }
import ./sight { Landmark, Square }

// `line` is none if the mistake is something that the whole file lacks.
pub data Mistake { line: Int?, message: Text }

// A line such as `group: Net crews`, and the indented rows below it.
data Entry { line: Int, word: Text, value: Text, rows: List<Row> = [] }

data Row { line: Int, symbols: List<Char> }

// The squares of sea that are painted with each letter.
type Places = Map<Char, Set<Square>>

const words = ["title", "gear", "chart", "landmark", "places", "group", "fishes"]

table terrain_of(symbol: Char) -> Terrain? {
  '#'  => :land
  '.'  => :water
  '*'  => :reef
  '"'  => :seagrass
  else => none
}

pub fn parse(text: Str) -> Chart {
  entries = split_entries(text)
  drawing = only(entries, "chart")
  var chart = Chart {
    title: name_in(only(entries, "title")),
    terrain: read_terrain(drawing),
    landmarks: read_landmarks(entries, drawing),
    gear: read_gear(only(entries, "gear")),
    groups: [],
  }

  chart.groups = read_groups(entries, chart.gear, read_places(entries, chart))
  chart
}

fn mistake(line: Int, take message: Text) -> Mistake { Mistake { line, message } }

fn split_entries(text: Str) -> List<Entry> {
  var entries = List<Entry>()
  for index, content in text.trim_prefix("\u{feff}").lines() {
    line = index + 1
    if content.is_blank() or content.starts_with("//") { continue }

    if content[0].is_space() {
      if edit entries.last() is some(entry) and entry.word is "chart" | "places" {
        entry.rows.push(Row { line, symbols: content.trim().char_list() })
        continue
      }

      fail mistake(line, "only the rows of `chart:` and `places:` are indented")
    }

    (start, value) = content.cut(':')
    word = start.trim()
    if value is none or not words.has(word) {
      fail mistake(line, "a line has to begin with one of these, and a colon: {words.join(", ")}")
    }

    entries.push(Entry { line, word, value: (value else "").trim() })
  }

  entries
}

fn only(entries: [Entry], word: Str) -> Entry {
  found = entries.filter(entry => entry.word == word)
  if found.get(1) is some(second) { fail mistake(second.line, "this is a second `{word}:` line") }
  found.first() else fail Mistake { line: none, message: "there's no `{word}:` line" }
}

fn name_in(entry: Entry) -> Text {
  if entry.value.is_empty() { fail mistake(entry.line, "the name is missing") }
  entry.value
}

fn read_gear(entry: Entry) -> List<Text> {
  var gear = List<Text>()
  for item in entry.value.split(',') {
    name = item.trim()
    if name.is_empty() { fail mistake(entry.line, "a kind of gear has no name") }
    if gear.has(name) { fail mistake(entry.line, "`{name}` is listed twice") }
    gear.push(name)
  }

  gear
}

// A landmark's square counts as land.
fn read_terrain(drawing: Entry) -> List<List<Terrain>> {
  top = drawing.rows.first() else fail mistake(drawing.line, "the chart has no rows")
  check_width(drawing, top.symbols.size)
  drawing.rows.map(row => row.symbols.map(symbol => terrain_of(symbol) else :land))
}

fn check_width(drawing: Entry, columns: Size) {
  if drawing.rows.first_where(row => row.symbols.size != columns) is some(row) {
    fail mistake(row.line, "this row has {row.symbols.size} squares, and the chart has {columns}")
  }
}

// Lists the characters of a drawing that aren't terrain, with the line and the square of each.
fn marks_in(drawing: Entry) -> List<(Char, Int, Square)> {
  var marks = List<(Char, Int, Square)>()
  for at, row in drawing.rows {
    for column, symbol in row.symbols {
      if terrain_of(symbol) is none { marks.push((symbol, row.line, Square { column, row: at })) }
    }
  }

  marks
}

fn read_landmarks(entries: [Entry], drawing: Entry) -> List<Landmark> {
  marks = marks_in(drawing)
  var landmarks = List<Landmark>()
  for entry in entries.filter(entry => entry.word == "landmark") {
    (key, name) = read_landmark_line(entry)
    if landmarks.any(other => other.key == key or other.name == name) {
      fail mistake(entry.line, "another landmark has the same letter or the same name")
    }

    [(_, _, square)] = marks.filter(mark => mark.0 == key)
      else fail mistake(entry.line, "`{key}` has to be on the chart exactly once")

    landmarks.push(Landmark { key, name, square })
  }

  for (key, line, _) in marks {
    if not landmarks.any(landmark => landmark.key == key) {
      fail mistake(line, "`{key}` isn't # . * or \", and has no `landmark:` line")
    }
  }

  if landmarks.size < 2 {
    fail Mistake { line: none, message: "a sight line needs two landmarks" }
  }

  landmarks
}

fn read_landmark_line(entry: Entry) -> (Char, Text) {
  (letter, rest) = entry.value.cut(' ')
  if letter.char_list() is [key] and rest is some(name) { return (key, name.trim()) }
  fail mistake(entry.line, "expected a letter and a name, as in `landmark: A the lighthouse`")
}

// Paint that strays onto land is dropped, or it would count as a ground that can never be closed.
fn read_places(entries: [Entry], chart: Chart) -> Places {
  var places = Places()
  for sheet in entries.filter(entry => entry.word == "places") {
    if sheet.rows.size != chart.rows() {
      fail mistake(sheet.line, "this has {sheet.rows.size} rows, and the chart has {chart.rows()}")
    }

    check_width(sheet, chart.columns())
    for (letter, _, square) in marks_in(sheet) {
      if chart.terrain_at(square) != :land { _ = places.get_or_insert(letter, Set()).add(square) }
    }
  }

  places
}

fn read_groups(entries: [Entry], gear: [Text], places: Places) -> List<Group> {
  var groups = List<(Text, List<Ground>)>()
  for entry in entries {
    if entry.word == "group" {
      name = name_in(entry)
      if groups.any(((other, _)) => other == name) {
        fail mistake(entry.line, "another group has the same name")
      }

      groups.push((name, []))
    } else if entry.word == "fishes" {
      edit group = groups.last() else fail mistake(entry.line, "this needs a `group:` above it")
      group.1.push(read_ground(entry, gear, places))
    }
  }

  groups.map(((name, grounds)) => {
    if grounds.is_empty() {
      fail Mistake { line: none, message: "the group `{name}` has no `fishes:` line" }
    }

    Group { name, grounds }
  })
}

fn read_ground(entry: Entry, known_gear: [Text], places: Places) -> Ground {
  line = entry.line
  [letters, gear, season, weight] = entry.value.split(';').map(part => part.trim())
    else fail mistake(line, "expected places, gear, months and kg, as in `a b; nets; Nov-Mar; 400`")

  var squares = Set<Square>()
  for letter in letters.chars {
    if letter == ' ' { continue }
    squares.add_all(places.get(letter) else fail mistake(line, "no sea is painted with `{letter}`"))
  }

  if squares.is_empty() { fail mistake(line, "the places are missing") }
  if not known_gear.has(gear) { fail mistake(line, "`{gear}` isn't on the `gear:` line") }
  months = calendar.parse(season)
    else fail mistake(line, "expected months such as `May, Nov-Feb` or `all year`")

  monthly_catch = parse_kilograms(weight)
    else fail mistake(line, "the catch has to be a whole number of kg, from 1 to 1000000000")

  Ground.new(squares, gear, months, monthly_catch)
}

fn parse_kilograms(text: Str) -> Kilograms? { Kilograms.of(try text.to_int()) }
