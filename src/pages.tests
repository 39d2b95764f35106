import ./impact
import ./listener
import ./samples { lagoon, plans, random_plans }
import ./screens { bars_after, bay_screen, lagoon_screen, unwrapped }
import ./calendar { Month }

test "a proposal is read closure by closure, and then what it would do" {
  screen = lagoon_screen(plans(), "w", (120, 40))
  expect screen.lines()[3..31].map(line => line.trim()) == [
    "Elders has 3 closures.",
    "",
    "Closure 1 is all the water that lies",
    "west of the sight line through the mast and the rock.",
    "It runs out to the edge of the map.",
    "It is closed to all gear all year.",
    "",
    "Closure 2 is all the water that lies",
    "east of the sight line through the rock and the mast, and",
    "north of the sight line through the beacon and the palm.",
    "It is closed to nets, hand lines and spears in May and in September.",
    "",
    "Closure 3 is all the water that lies",
    "south of the sight line through the palm and the beacon, and",
    "north-west of the sight line through the white cliff and the rock.",
    "It runs out to the edge of the map.",
    "It is closed to hand lines and traps from the start of December to the end of February.",
    "",
    "80% of the reef is under a closure, and 70% is closed all year to all gear.",
    "100% of the seagrass is under a closure, and 33% is closed all year to all gear.",
    "Divers would give up 94% of their catch, or about 282 kg a year.",
    "Netters would give up 54% of their catch, or about 700 kg a year.",
    "Liners would give up 50% of their catch, or about 45 kg a year.",
    "Trappers would give up 39% of their catch, or about 234 kg a year.",
    "Divers would give up the most.",
    "Netters would have nowhere to fish from the start of January to the end of March and in May.",
    "Divers would have nowhere to fish from the start of November to the end of January.",
    "Liners would have nowhere to fish in September.",
  ]
}

test "a listener draws the same closures, and gets the figures that the bars show" (seed: u64) {
  proposals = random_plans(seed)
  at = Int(seed % 7) % proposals.size
  turn = "\x1b[C".repeat(at)
  spoken = unwrapped(lagoon_screen(proposals, "w" + turn, (80, 80)))
  heard = listener.closures(lagoon(), spoken)
  expect heard == proposals[at].closures.map(area => listener.audible(area))

  table = lagoon_screen(proposals, turn)
  effects = impact.assess(lagoon(), heard)
  for (name, cover) in [("Reef", effects.reef), ("Seagrass", effects.seagrass)] {
    expect bars_after(table, name) is [bar]
      and bar.shows_cover(cover)
      and spoken.contains(" {bar.percent} of the {name.lower_ascii()} is under a closure")
  }

  for loss in effects.losses {
    cost = if loss.lost_grams == 0 { "nothing" } else { "{loss.percent()} of their catch" }
    expect bars_after(table, loss.group) is [bar] and bar.shows_loss(loss)
    expect spoken.contains("{loss.group} would give up {cost}")
    season = spoken.cut_text("{loss.group} would have nowhere to fish ").1
    expect (season.map(rest => listener.months(rest.cut('.').0)) else []) == loss.stranded_months
  }
}

test "words that don't fit are reached by scrolling, and the next proposal starts at its top" {
  to_the_end = "w" + "\x1b[B".repeat(30)
  expect not lagoon_screen(plans(), "w").contains("Liners would have nowhere to fish")
  expect lagoon_screen(plans(), to_the_end).contains("Liners would have nowhere to fish")
  expect lagoon_screen(plans(), to_the_end + "\x1b[C", (80, 10)).contains("Quiet has 1 closure.")
}

test "each group that loses anything has its worst months read out, beside its yearly share" {
  spoken = unwrapped(bay_screen("ndg \reaf \rw", (80, 50)))
  expect spoken.contains(
    "At worst, Hand liners would give up 94% of a month's catch, "
      + "from the start of December to the end of March."
  )
  expect spoken.contains("Hand liners would give up 19% of their catch")
  expect spoken.count("At worst") == 4 and not spoken.contains("At worst, Spear divers")
  expect not spoken.contains("limit")

  expect unwrapped(bay_screen("naf\rpnbd\rw", (80, 50))).contains(
    "At worst, Spear divers would give up 11% of a month's catch, "
      + "from the start of June to the end of August."
  )
}

test "a listener hears each group's highest figure in the table, and all its months" (seed: u64) {
  proposals = random_plans(seed)
  spoken = unwrapped(lagoon_screen(proposals, "w", (80, 80)))
  table = lagoon_screen(proposals, "h")
  for group in lagoon().groups {
    row = screens.months_after(table, group.name)
    worst = row.max_by(figure => screens.value_of(figure)) else panic("the row is empty")
    sentence = spoken.cut_text("At worst, {group.name} would give up ").1
    expect (sentence is none) == (worst == "0%")
    if sentence is some(rest) {
      season = rest.strip_prefix("{worst} of a month's catch, ") else panic("{rest}")
      expect listener.months(season.cut('.').0)
        == Month.all.filter(month => row[Int(month)] == worst)
    }
  }
}
