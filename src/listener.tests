// Somebody who has the map and hears the words, and works out from them alone what's closed. This
// shares no code with words.stet, and panics at anything that it doesn't understand.
import ./calendar { Month }
import ./chart { Chart }
import ./closure { Closure }
import ./sight { Edge, Landmark, Square }

// Returns the closures that are described, in order. The text is on one line.
pub fn closures(chart: Chart, spoken: Str) -> List<Closure> {
  var heard = List<Closure>()
  for passage in spoken.split_text("Closure ").list()[1..] {
    sides = between(passage, "{heard.size + 1} is all the water that lies ", ".")
    edges = sides.split_text(", and ").map(side => edge(chart, side))
    if passage.contains("so it closes nothing.") {
      heard.push(Closure { edges, months: [], gear: [] })
    } else {
      (gear, season) = gear_and_season(chart, between(passage, "It is closed to ", "."))
      heard.push(Closure { edges, months: months(season), gear })
    }
  }

  heard
}

// What a listener can tell of a closure. If it closes nothing, its months and gear aren't read.
pub fn audible(area: Closure) -> Closure {
  if area.months.is_empty() or area.gear.is_empty() {
    return Closure { edges: area.edges, months: [], gear: [] }
  }

  area
}

fn between(text: Str, start: Str, end: Str) -> Text {
  (text.cut_text(start).1 else panic("didn't hear `{start}` in `{text}`")).cut_text(end).0
}

// The closed side is the one that a boat enters if it sails from a landmark in the direction given.
fn edge(chart: Chart, side: Str) -> Edge {
  (direction, some(names)) = side.cut_text(" of the sight line through ") else panic("no line")
  [from, to] = names.split_text(" and ").map(name => landmark(chart, name)) else panic("no pair")
  boat = Square {
    column: from.square.column + Int(direction.contains("east")) - Int(direction.contains("west")),
    row: from.square.row + Int(direction.contains("south")) - Int(direction.contains("north")),
  }

  line = Edge { from, to }
  if line.closes(boat) { line } else { line.flipped() }
}

fn landmark(chart: Chart, name: Str) -> Landmark {
  chart.landmarks.first_where(mark => mark.name == name) else panic("`{name}` isn't a landmark")
}

fn gear_and_season(chart: Chart, terms: Str) -> (List<Text>, Text) {
  at = [" all year", " in ", " from "].filter_map(word => terms.find_bytes(word)).min()
    else panic("no months")
  if terms[..at] == "all gear" { return (chart.gear, terms[at + 1..]) }
  (items(terms[..at]), terms[at + 1..])
}

fn items(list: Str) -> List<Text> {
  list.replace(" and ", ", ").split_text(", ").map(item => "{item}")
}

// Returns the months in the calendar's order.
pub fn months(season: Str) -> List<Month> {
  if season == "all year" { return copy Month.all[..] }
  runs = items(season).map(run => {
    if run.strip_prefix("in ") is some(name) { return (position(name), position(name)) }
    (
      position(between(run, "from the start of ", " ")),
      position(between(run, " to the end of ", " ")),
    )
  })

  Month.all.filter(month => runs.any(((first, last)) => {
    (Int(month) - first).floor_mod(12) <= (last - first).floor_mod(12)
  }))
}

fn position(name: Str) -> Int {
  Int(Month.from_name(name.lower_ascii()) else panic("`{name}` isn't a month"))
}
