import ./calendar { Month }
import ./closure { Proposal }
import ./listener
import ./samples { lagoon, random_plans }
import ./screens { bay_screen, lagoon_screen, limit_row_of, unwrapped }

const mid_bay = "ndg \reaf \rl50\r"
const both_over = "Over the 50% limit: Net crews (all year), Hand liners (Dec-Mar)"

test "the map's row follows the ticks, and Esc brings it back as it was" {
  unticked = mid_bay + "t \x1b[C \x1b[C " + "\x1b[D".repeat(3) + " "
  expect limit_row_of(bay_screen(mid_bay)) == both_over
  expect limit_row_of(bay_screen(unticked)) == "Over the 50% limit: Net crews (Apr-Nov)"
  expect limit_row_of(bay_screen(unticked + "\x1b")) == both_over
}

test "the map's row follows an edge before it's fixed" {
  expect limit_row_of(bay_screen("l50\rndg \reaf ")) == both_over
  expect limit_row_of(bay_screen("l50\rnaf\x1b")) == "Nobody is over the 50% limit."
}

test "with no limit, no screen says who's over one" {
  screen = bay_screen(mid_bay + "l\r" + each("", "c", "w", "h"), (80, 60))
  expect not screen.replace("l limit", "").contains("limit") and not screen.contains("!")
}

// Returns what one of the comparison's columns says, between who gives up the most and the worst
// figures.
fn under_proposal(screen: Str, column: Size, width: Size) -> Text {
  cells = screen.cut_text("\nShare displaced in the worst month").0
    .lines()
    .map(line => screens.cells(line, 16 + column * (width + 2), width))
  text = unwrapped(cells.join(" "))
  text.cut_text(" the most. ").1 else text.cut_text(" any catch. ").1 else panic("{text}")
}

test "the groups go by their worst figure, and only the map's row leaves any out" {
  keys = "nce\rl50\r"
  expect limit_row_of(bay_screen(keys))
    == "Over the 50% limit: Trap setters (all year), Gleaners (Nov-Mar) and 2 more"
  expect under_proposal(bay_screen(keys + "c"), 0, 63)
    == "Over the 50% limit: Trap setters (all year), Gleaners (Nov-Mar), "
      + "Hand liners (Apr-Nov), Spear divers (Mar-May, Sep-Nov)"
  expect samples.kelapa_bay().groups
      .flat_map(group => screens.worst_after(bay_screen(keys + "c"), group.name))
    == ["84%", "47%", "59%", "90%", "51%"]
  expect unwrapped(bay_screen(keys + "w", (80, 50))).contains(
    "Trap setters would be over the limit of 50% all year. "
      + "Gleaners would be over the limit of 50% from the start of November to the end of March. "
      + "Hand liners would be over the limit of 50% from the start of April to the end of November. "
      + "Spear divers would be over the limit of 50% from the start of March to the end of May "
      + "and from the start of September to the end of November."
  )
}

test "at any width, the row names as many whole groups as fit, and counts the rest" {
  named = "Over the 50% limit: Trap setters (all year)"
  rows: List<Text> = [
    "Over the 50% limit: 4 groups",
    "{named} and 3 more",
    "{named}, Gleaners (Nov-Mar) and 2 more",
    "{named}, Gleaners (Nov-Mar), Hand liners (Apr-Nov) and 1 more",
    "{named}, Gleaners (Nov-Mar), Hand liners (Apr-Nov), Spear divers (Mar-May, Sep-Nov)",
  ]
  for at, row in rows {
    expect limit_row_of(bay_screen("nce\rl50\r", (row.size, 30))) == row
    if at > 0 {
      expect limit_row_of(bay_screen("nce\rl50\r", (row.size - 1, 30))) == rows[at - 1]
    }
  }
}

test "each proposal is held to the one limit" {
  keys = "naf\rpnbd\rl60\r"
  expect under_proposal(bay_screen(keys + "c"), 0, 30) == "Over the 60% limit: Gleaners (Nov-Mar)"
  expect under_proposal(bay_screen(keys + "c"), 1, 30) == "Nobody is over the 60% limit."
  expect bay_screen(keys + "w", (80, 50))
    .contains("Nobody would be over the limit of 60% in any month.")
}

// Works out who's over, in which months and in what order, from the table as it is with no limit.
fn over_by_the_table(proposal: Proposal, limit: Limit) -> List<(Text, List<Month>)> {
  table = lagoon_screen([proposal], "h")
  lagoon().groups
    .map(group => {
      (group.name, screens.months_after(table, group.name).map(figure => screens.value_of(figure)))
    })
    .sorted_by(((_, row)) => -(row.max() else panic("the row is empty")))
    .map(((name, row)) => (name, Month.all.filter(month => row[Int(month)] > F64(limit))))
    .filter(((_, months)) => not months.is_empty())
}

test "every screen names just the groups and months that the table has above the limit" (
  seed: u64,
  limit: Limit,
) {
  set_time_limit(120s)
  proposals = random_plans(seed)
  at = Int(seed % 5) % proposals.size
  keys = "l{limit}\r" + "\x1b[C".repeat(at)
  over = over_by_the_table(proposals[at], limit)
  named = over.map(((name, months)) => "{name} ({calendar.brief(months)})").join(", ")
  brief = if over.is_empty() {
    "Nobody is over the {limit}% limit."
  } else {
    "Over the {limit}% limit: {named}"
  }

  expect limit_row_of(lagoon_screen(proposals, keys, (200, 24))) == brief

  comparison = lagoon_screen(proposals, keys + "c", (80, 60))
  shown = screens.compared(comparison, proposals)
  column = shown.find(proposals[at]) else panic("the current proposal isn't shown")
  expect under_proposal(comparison, column, 65 / shown.size - 2) == brief

  heard = unwrapped(lagoon_screen(proposals, keys + "w", (80, 90)))
    .split('.')
    .filter_map(sentence => {
      (name, some(season)) =
        sentence.trim().cut_text(" would be over the limit of {limit}% ") else return none
      ("{name}", if season == "in any month" { List<Month>() } else { listener.months(season) })
    })

  expect heard == if over.is_empty() { [("Nobody", [])] } else { over }
}
