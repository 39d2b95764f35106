// What the meeting can still read when names are long, or there's too much for the screen.
import random
import extra/tui { Run }
import ./chart { Chart, Group }
import ./closure { Proposal }
import ./impact { Loss }
import ./map_file
import ./samples { lagoon, plans }
import ./screens { cells, lagoon_screen, screen_on, unsaved_screen, unwrapped }
import ./sight { Landmark, Square }
import ./words

test "groups whose names begin alike are told apart beside the map" {
  var chart = lagoon()
  chart.groups[1].name = "Net crews of the north shore"
  chart.groups[3].name = "Net crews of the south shore"
  screen = screen_on(chart, [], "")
  expect screen.contains("north shore") and screen.contains("south shore")
}

test "proposals whose names begin alike are told apart in the comparison" {
  proposals =
    ["spring", "autumn"].map(season => Proposal { name: "Elders' plan, shut in {season}" })
  screen = lagoon_screen(proposals + [Proposal { name: "Quiet" }], "c\x1b[D")
  expect screen.contains("spring") and screen.contains("autumn")
}

test "a map's long title doesn't hide which proposal is shown" {
  title = "The lagoon and the outer islands, as the fishers' cooperative surveyed them in May"
  expect screen_on(Chart { ..lagoon(), title }, plans(), "").contains("Elders (1 of 7)")
}

// From one to five words, of which the last is the one that tells it from other names.
fn random_name(last_word: Str, edit chance: random.Rng) -> Text {
  List.filled_by(chance.below(5), _ => "a".repeat(1 + chance.below(9)) + " ").join("") + last_word
}

// The lagoon, with a random title and this many groups, which take turns at its groups' grounds.
fn village(groups: Size, edit chance: random.Rng) -> Chart {
  chart = lagoon()
  Chart {
    ..chart,
    title: random_name("bay ", edit chance).repeat(chance.below(5)) + "Lagoon",
    groups: List.filled_by(groups, at => Group {
      name: random_name("Crew{at.zero_pad(2)}", edit chance),
      grounds: chart.groups[at % 4].grounds,
    }),
  }
}

// Returns the words to the right of the map, on a screen of 80 to 102 columns, without the bars.
fn beside_the_map(screen: Str, columns: Size) -> Text {
  text = screen.lines().map(line => cells(line, columns - 34, 34)).join(" ")
  unwrapped(text.replace("█", "").replace("·", ""))
}

fn with_share(loss: Loss) -> Text { "{loss.group} {loss.percent()} " }

test "each bar has its group's whole name, and each screen its proposals' names" (seed: u64) {
  var chance = random.new(seed), proposals = plans()[..3].map(proposal => proposal)
  for edit proposal in proposals { proposal.name = random_name(proposal.name, edit chance) }
  chart = village(4, edit chance)
  columns = 80 + chance.below(23)
  table = screen_on(chart, proposals, "", (columns, 40))
  for loss in impact.assess(chart, proposals[0].closures).losses {
    expect beside_the_map(table, columns).contains(with_share(loss))
  }

  expect table.contains(" · {proposals[0].name} (1 of 3)")

  comparison = screen_on(chart, proposals, "c", (80, 60)).cut_text("(1 of 3)").1 else ""
  for at, proposal in proposals {
    headings = comparison.cut_text("Habitat").0.lines().map(line => cells(line, 16 + at * 21, 19))
    expect unwrapped(headings.join(" ")) == proposal.name
  }

  labels = unwrapped(comparison.lines().map(line => cells(line, 0, 14)).join(" "))
  expect labels.contains(chart.groups.map(group => group.name).join(" "))
}

test "with more groups than rows, the screen says so, and still says who gives up the most" {
  var chart = lagoon()
  for number in 0..8 {
    chart.groups.push(Group { ..chart.groups[1], name: "Crew{number}" })
  }

  shown = beside_the_map(screen_on(chart, plans(), ""), 80)
  expect shown.contains("Crew3 39% and 4 more in the comparison Divers would give up the most.")
}

test "every group has its bar or is counted, and the worst hit come first and are told" (
  seed: u64,
) {
  var chance = random.new(seed)
  chart = village(1 + chance.below(16), edit chance)
  proposal = plans()[chance.below(7)]
  columns = 80 + chance.below(23)
  screen = screen_on(chart, [proposal], ["", "m", "t"][seed % 3], (columns, 30 + chance.below(30)))
  var rest = beside_the_map(screen, columns).cut_text("catch displaced ").1 else ""
  effects = impact.assess(chart, proposal.closures)
  var left_out = chart.groups.size
  for loss in effects.ranked_losses() {
    rest = rest.strip_prefix(with_share(loss)) else break
    left_out -= 1
  }

  expect left_out < chart.groups.size
  if left_out > 0 {
    rest = rest.strip_prefix("and {left_out} more in the comparison ") else panic("{rest}")
  }

  tied = effects.hardest_hit().size
  expect rest.starts_with(words.verdict(effects))
    or (tied > 1 and rest.starts_with("{tied} groups tie for giving up the most."))
}

// Adds landmarks north of the map, with digits and capitals for their letters.
fn with_landmarks(take chart: Chart, count: Size) -> Chart {
  for column, key in "0123456789FGHIJKLMNOPQRSTUVWXYZ".char_list().first_items(count) {
    name = "the tall coconut palm at hamlet {column}"
    chart.landmarks.push(Landmark { key, name, square: Square { column, row: -1 } })
  }

  chart
}

test "a long banner and many landmarks don't push NOT SAVED off the screen" {
  var chance = random.new(1)
  chart = with_landmarks(village(32, edit chance), 21)
  expect unsaved_screen(chart, plans(), "m", (80, 24)).contains("NOT SAVED: the disk is full")
}

test "however full the screen is, it has NOT SAVED, what a key did, and the hints" (seed: u64) {
  set_time_limit(120s)
  var chance = random.new(seed)
  chart = with_landmarks(village(1 + chance.below(24), edit chance), chance.below(32))
  size = (60 + chance.below(60), 16 + chance.below(16))
  for (keys, told) in [
    ("x", "The closure is removed."),
    ("X", "Elders is removed."),
    ("n~", "No landmark is marked ~."),
    ("t", "Enter done"),
    ("rQuiet\r", "New name: Quiet"),
    ("l0\r", "The limit has to be from 1 to 99."),
    ("c", "Enter back to the map"),
    ("w", "Enter back to the map"),
    ("h", "Enter back to the map"),
    ("?", "Enter back to the map"),
  ] {
    screen = unsaved_screen(chart, plans(), keys, size)
    expect screen.contains("NOT SAVED: the disk is full") and screen.contains(told)
  }
}

test "under a tall banner, the bars that are left out are counted, and the tie is told" {
  households = List.filled_by(16, at => {
    "group: Household {at + 1} of the north shore\nfishes: w; gleaning; all year; 10\n"
  })

  chart = map_file.parse(samples.practice_map + households.join(""))
  screen = screen_on(chart, [], "ndg \rl50\r")
  expect beside_the_map(screen, 80)
    .contains("catch displaced and 21 more in the comparison 16 groups tie for giving up the most.")

  banner = unwrapped(screen.cut_text("Kelapa Bay ·").0)
  expect banner.count("Household") == 16 and banner.contains("Gleaners (Nov-Mar), Trap setters")
}

test "a long list of landmarks or gear doesn't push the count of bars off the screen" {
  var chart = with_landmarks(lagoon(), 31)
  chart.gear.append(List.filled_by(70, at => "gear number {at}"))
  expect screen_on(chart, plans(), each("m", "t")).contains("and 4 more in the comparison")
}

// Returns the rows that the map and the bars share, between the title and what's below the map.
fn rows_of_the_table(screen: Str) -> List<Text> {
  rows = (screen.cut_text(" (1 of ").1 else panic("there's no title")).lines()[1..]
  below = ["Over the", "Nobody is", "Closure ", "Closing ", "NOT SAVED", "…"]
  end = rows.find_where(row => below.any(start => row.starts_with(start))) else panic("{screen}")
  rows[..end].map(row => "{row}")
}

test "however full the screen is, the count comes first, then the verdict, and then the habitat" (
  seed: u64,
) {
  set_time_limit(120s)
  var chance = random.new(seed)
  var chart = with_landmarks(village(1 + chance.below(24), edit chance), chance.below(32))
  chart.gear.append(List.filled_by(chance.below(50), at => "gear number {at}"))
  (columns, rows) = (80 + chance.below(23), 16 + chance.below(16))
  limit = ["", "l50\r"][chance.below(2)]
  effects = impact.assess(chart, plans()[0].closures)
  tied = effects.hardest_hit().size
  var verdicts = [words.verdict(effects)].map(verdict => verdict)
  if tied > 1 { verdicts.push("{tied} groups tie for giving up the most.") }
  needed = verdicts.map(text => 1 + tui.wrap([Run { text }], 34).size)

  for keys in ["", "m", "t"] {
    shared = rows_of_the_table(unsaved_screen(chart, plans(), limit + keys, (columns, rows)))
    panel = beside_the_map(shared.join("\n"), columns) + " "
    left_out = effects.losses.count(loss => not panel.contains(with_share(loss)))
    expect panel.contains("and {left_out} more in the comparison") == (left_out > 0)
    expect not panel.contains("…")

    is_told = verdicts.any(verdict => panel.ends_with("{verdict} "))
    expect is_told == needed.any(height => height <= shared.size)
    if not is_told {
      expect not panel.contains("Habitat") and not panel.contains("give")
    }

    if needed.all(height => height + 6 <= shared.size) { expect panel.contains("in part Share") }
  }
}

test "groups whose names begin alike are told apart above the map" {
  var chart = samples.kelapa_bay()
  chart.groups[0].name = "Women gleaners of Kelapa North"
  chart.groups[1].name = "Women gleaners of Kelapa South"
  for (keys, last_word) in [("g", "North"), ("gg", "South")] {
    heading = screen_on(chart, [], keys).lines()[2..4].map(row => cells(row, 0, 45))
    expect heading.map(row => row.trim_end())
      == ["All year: grounds of Women gleaners of Kelapa", last_word]
  }
}

// Returns the words above the map, and whatever of the map is below them.
fn left_of_the_bars(screen: Str, columns: Size) -> Text {
  unwrapped(rows_of_the_table(screen).map(row => cells(row, 0, columns - 35)).join(" "))
}

test "however full the screen is, the map's heading has the group's whole name" (seed: u64) {
  set_time_limit(120s)
  var chance = random.new(seed)
  var chart = with_landmarks(village(1 + chance.below(24), edit chance), chance.below(32))
  chart.gear.append(List.filled_by(chance.below(50), at => "gear number {at}"))
  chart.groups[0].name = random_name("of", edit chance) + " " + chart.groups[0].name
  (columns, rows) = (80 + chance.below(23), 16 + chance.below(16))
  (months, season) = [("", "All year"), ("s".repeat(9), "September")][chance.below(2)]
  for keys in ["", "l50\r", "m", "t", "r"] {
    expect left_of_the_bars(
      unsaved_screen(chart, plans(), "g{months}{keys}", (columns, rows)),
      columns,
    ).starts_with("{season}: grounds of {chart.groups[0].name}")
  }
}

test "as the screen gets shorter, the seagrass goes, then the habitat, and then the heading" {
  (habitat, reef, heading) = ("Habitat protected", "Reef 0%", "Share of catch displaced")
  for (rows, above_the_verdict) in [
    (14, "{habitat} {reef} Seagrass 46% {heading} and 5 more"),
    (13, "{habitat} {reef} {heading} and 5 more"),
    (12, "{heading} Gleaners 70% and 4 more"),
    (10, "and 5 more"),
  ] {
    shared = rows_of_the_table(screens.bay_screen("naf\r", (80, rows)))
    expect beside_the_map(shared.join("\n"), 80)
      == "{above_the_verdict} in the comparison Gleaners would give up the most."
  }
}
