import random
import ./chart { Chart, Group }
import ./impact
import ./samples { lagoon, plans, random_plans }
import ./screens { bay_screen, lagoon_screen, months_after, screen_on }

// A row that has one figure in a season, and another in the other months.
fn year(inside: Str, season: Str, outside: Str) -> List<Text> {
  months = calendar.parse(season) else panic("`{season}` isn't a season")
  Month.all.map(month => "{if months.has(month) { inside } else { outside }}")
}

test "the table has each group in the map's order, from January to December" {
  expect bay_screen("ndg \reaf \rh").lines()[..9].map(line => line.trim_end()) == [
    screens.all_clear,
    " Kelapa Bay · Proposal 1 (1 of 1)",
    "Share of each month's catch displaced (- when they don't fish)",
    "              Jan  Feb  Mar  Apr  May  Jun  Jul  Aug  Sep  Oct  Nov  Dec",
    "Gleaners       3%   3%   3%  41%  41%  41%  41%  41%  41%  41%   3%   3%",
    "Net crews     94%  94%  94%  54%  54%  54%  54%  54%  54%  54%  94%  94%",
    "Hand liners   94%  94%  94%   0%   0%   0%   0%   0%   0%   0%   0%  94%",
    "Trap setters  40%  40%  40%  40%  23%  23%  23%  23%  23%  40%  40%  40%",
    "Spear divers    -    -   0%   0%   0%   0%   0%   0%   0%   0%   0%    -",
  ]
}

test "closures that overlap don't count a month's catch twice" {
  screen = bay_screen("ncg\rnaf\rh")
  expect months_after(screen, "Gleaners") == year("97%", "Nov-Mar", "58%")
  expect months_after(screen, "Gleaners") == months_after(bay_screen("naf\rh"), "Gleaners")
  expect months_after(screen, "Trap setters") == year("69%", "Oct-Apr", "39%")
}

test "the table has the current proposal's figures, at any width that has room" (seed: u64) {
  proposals = random_plans(seed)
  for at, proposal in proposals {
    screen = lagoon_screen(proposals, "h" + "\x1b[C".repeat(at), (61 + Int(seed % 40), 24))
    for loss in impact.assess(lagoon(), proposal.closures).losses {
      expect months_after(screen, loss.group) == loss.shares.map(shown => shown?.text() else "-")
    }
  }
}

test "h is reached from the map, the comparison and the words, and has the comparison's keys" {
  expect lagoon_screen(plans(), each("c", "w", "h") + "h") == lagoon_screen(plans(), "h")
  key = each("\r", "\x1b", "c", "w", "\x1b[C\r", "\x1b[D\r", "xXun\r")
  expect lagoon_screen(plans(), "h" + key) == lagoon_screen(plans(), "c" + key)
}

test "h and l are in the hints and the help" {
  expect bay_screen(each("", "c", "w")).contains("h hardest months")
  expect bay_screen("?").contains("h          Show this proposal month by month")
  expect bay_screen("").contains("l limit")
  expect bay_screen("?").contains("l          Set or remove the limit")
}

test "each whole name is reached by scrolling, with its figures and the heading" (seed: u64) {
  set_time_limit(120s)
  var chance = random.new(seed)
  groups = List.filled_by(30, at => Group {
    name: "fishers ".repeat(chance.below(12)) + "Crew{at.zero_pad(2)}",
    grounds: lagoon().groups[at % 4].grounds,
  })

  chart = Chart { ..lagoon(), groups }
  quiet = plans()[1]
  views = List
    .filled_by(6, steps => screen_on(chart, [quiet], "h" + "\x1b[B".repeat(steps * 15)))
    .map(screen => screens.without_scroll_bar(screen))
  for screen in views {
    expect screen.lines()[3].words().list() == Month.all.map(month => month.short)
  }

  for loss in impact.assess(chart, quiet.closures).losses {
    figures = loss.shares.map(shown => shown?.text() else "-").join(" ")
    expect views.any(screen => screen.words().list().join(" ").contains("{loss.group} {figures}"))
  }
}

test "the table states the limit, and marks just the months that are over it" {
  screen = bay_screen("ndg \reaf \rl50\rh")
  expect screen.contains("Months over the 50% limit are marked with !")
  expect months_after(screen, "Net crews") == year("54%!", "Apr-Oct", "94%!")
  expect months_after(screen, "Hand liners") == year("0%", "Apr-Nov", "94%!")
  expect screen.count("%!") == 16 and screen.count("!") == 17
}

test "a share that's a little above the limit, and shows as the limit, isn't marked" {
  expect months_after(bay_screen("nce\rl50\rh"), "Gleaners") == year("50%", "Apr-Oct", "84%!")
}

test ">99% and 100% are over the highest limit, and the banner names the months that show 100%" {
  screen = bay_screen("ndg \rl99\rh")
  expect months_after(screen, "Gleaners") == year("100%!", "Nov-Mar", ">99%!")
  expect months_after(screen, "Trap setters") == year("100%!", "Oct-Apr", "57%")
  expect screen.count("%!") == 19
  expect screen.starts_with("NO GROUNDS LEFT: Gleaners (Nov-Mar), Trap setters (Oct-Apr)")
}

test "any limit leaves the figures as they were, and marks those above it" (
  seed: u64,
  limit: Limit,
) {
  proposals = random_plans(seed)
  (plain, marked) = (lagoon_screen(proposals, "h"), lagoon_screen(proposals, "l{limit}\rh"))
  for group in lagoon().groups {
    expect months_after(marked, group.name) == months_after(plain, group.name).map(figure => {
      if screens.value_of(figure) > F64(limit) { figure + "!" } else { figure }
    })
  }
}
