import ./impact
import ./map_file
import ./samples { lagoon, plans, random_plans }
import ./screens { bars_after, bay_screen, cells, lagoon_screen }

test "each bar is beside its own name, with the largest share first" {
  screen = lagoon_screen(plans(), "")
  beside_the_map = screen.lines()[2..13].map(line => cells(line, 46, 34))
  expect beside_the_map == [
    "Habitat protected",
    "Reef         ███████████▒▒···  80%",
    "Seagrass     █████▒▒▒▒▒▒▒▒▒▒▒ 100%",
    "█ all year, all gear  ▒ in part",
    "",
    "Share of catch displaced",
    "Divers       ███████████████·  94%",
    "Netters      █████████·······  54%",
    "Liners       ████████········  50%",
    "Trappers     ██████··········  39%",
    "Divers would give up the most.",
  ]
}

test "the bars are the current proposal's for the whole year, whatever the map shows" (seed: u64) {
  proposals = random_plans(seed)
  for at, proposal in proposals {
    screen = lagoon_screen(proposals, "\x1b[C".repeat(at) + "gs\t".repeat(at), (80 + at * 20, 24))
    effects = impact.assess(lagoon(), proposal.closures)
    expect screen.contains("Lagoon · {proposal.name} ({at + 1} of {proposals.size})")
    expect bars_after(screen, "Reef") is [bar] and bar.shows_cover(effects.reef)
    expect bars_after(screen, "Seagrass") is [bar] and bar.shows_cover(effects.seagrass)
    for loss in effects.losses {
      expect bars_after(screen, loss.group) is [bar] and bar.shows_loss(loss)
    }

    expect screen.contains(words.verdict(effects).first_bytes(25))
  }
}

test "the selected closure's own edges, months and gear are shown below the map" {
  screen = lagoon_screen(plans(), "\t\x1b[B")
  expect screen.lines()[18..21] == [
    "Closure 2 of 3: May, Sep; nets, hand lines and spears",
    "  1/2 east of the sight line through the rock and the mast",
    "> 2/2 north of the sight line through the beacon and the palm",
  ]
}

test "the ticked boxes are the closure's months and gear" {
  screen = lagoon_screen(plans(), "\t\tt").replace("\u{a0}", " ")
  ticked = screen.split_text("■ ").list()[1..].map(rest => rest.first_bytes(3))
  expect ticked == ["Jan", "Feb", "Dec", "han", "tra"] and screen.count("□") == 11
}

// Returns what's drawn for each square of one row of the lagoon, which has four columns and two
// rows of characters for each square on a screen of this size.
fn map_row(keys: Str, row: Size) -> Text {
  line = lagoon_screen(plans(), keys, (80, 25)).lines()[3 + row * 2].char_list()
  List.filled_by(10, column => "{line[column * 4 + 3]}").join("")
}

test "the map shows every closure that's in season, and the chosen group's grounds" {
  expect map_row("", 2) == `░**//""//░`
  expect map_row("sss", 2) == `░**//""  ░`
  expect map_row("gg", 4) == `░*"///oooo`
}

test "the map follows an edge before it's fixed" {
  expect map_row("sssm ", 2) == `░** /""//░`
  expect cells(lagoon_screen(plans(), "sssm ", (80, 25)).lines()[7], 18, 1) == "•"
}

test "all of the selected closure's edges are on the map, and the selected one stands out" {
  // Its first edge runs down the map through A and B, and its second across it through C and D.
  for (keys, down, across) in [("\t", "•", "·"), ("\t\x1b[B", "·", "•")] {
    rows = lagoon_screen(plans(), keys, (80, 25)).lines()
    expect cells(rows[5], 18, 1) == down
    expect cells(rows[9], 0, 18) == across.repeat(18)
  }
}

test "a reef that's five squares high is drawn on a map of 120 by 80" {
  var rows = List.filled(80, ".".repeat(120))
  for row in 41..46 { rows[row] = ".".repeat(40) + "*".repeat(30) + ".".repeat(50) }
  rows[0] = "A{".".repeat(118)}B"
  rows[79] = "C{".".repeat(118)}D"
  landmarks = ["A", "B", "C", "D"].map(key => "landmark: {key} rock {key}\n").join("")
  chart = map_file.parse("title: Sea\ngear: nets\n{landmarks}chart:\n  {rows.join("\n  ")}")
  middle = screens.screen_on(chart, [], "").lines()[9..11].map(line => cells(line, 13, 10))
  expect middle.has("*".repeat(10))
}

test "a closure of four squares is hatched while another is selected" {
  screen = bay_screen("nad\rnbe\r")
  beside_the_mosque = screen.lines()[3..5].map(line => cells(line, 10, 12))
  expect beside_the_mosque.any(part => part.contains("/"))
  expect ["Reef", "Seagrass", "Hand liners"].map(label => bars_after(screen, label)[0].percent)
    == ["49%", "1%", "64%"]
}

test "where a character is narrower than a square but taller, a ground keeps its outline" {
  rows = bay_screen("naf\rg", (100, 30)).lines().map(line => cells(line, 0, 65))
  key = rows.find_where(row => row.contains("* reef")) else panic("the map has no key")
  picture = rows[3..key]
  expect picture.sum(row => row.count("x")) == 48 and picture.sum(row => row.count("o")) == 44
  expect picture[4].contains(`"oo"ooo"oo""""`)
}
