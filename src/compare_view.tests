import ./impact
import ./listener
import ./samples { lagoon, plans, random_plans }
import ./screens {
  bars_after, bay_screen, lagoon_screen, unwrapped, without_scroll_bar, worst_after,
}

test "each bar is beside its own name, and under its own proposal's" {
  rows = without_scroll_bar(lagoon_screen(plans(), "c")).lines().map(line => line.trim_end())
  expect rows[3..15] == [
    "                Elders               Quiet                North",
    "Habitat protected (█ all year, all gear  ▒ in part)",
    "Reef            ██████████▒···  80%  ▒▒▒▒▒▒▒▒······  60%  ██████████····  70%",
    "Seagrass        █████▒▒▒▒▒▒▒▒▒ 100%  ▒▒▒▒▒·········  33%  █████████·····  67%",
    "Share of catch displaced",
    "Netters         ████████······  54%  ··············   0%  ██████████████ 100%",
    "Trappers        █████·········  39%  █·············   6%  ███████·······  50%",
    "Divers          █████████████·  94%  ··············   0%  █·············   1%",
    "Liners          ███████·······  50%  ··············   0%  ██████████████ 100%",
    "                Divers would give    Trappers would give  Netters and Liners",
    "                up the most.         up the most.         would give up the",
    "                                                          most.",
  ]
}

test "on any page, each column has the figures of the proposal that heads it" (seed: u64) {
  proposals = random_plans(seed)
  for at, current in proposals {
    screen = lagoon_screen(proposals, "c" + "\x1b[C".repeat(at), ([60, 80, 120][seed % 3], 30))
    shown = screens.compared(screen, proposals)
    expect shown.has(current) and bars_after(screen, "Reef").size == shown.size
    for column, proposal in shown {
      effects = impact.assess(lagoon(), proposal.closures)
      expect bars_after(screen, "Reef")[column].shows_cover(effects.reef)
      expect bars_after(screen, "Seagrass")[column].shows_cover(effects.seagrass)
      for loss in effects.losses {
        expect bars_after(screen, loss.group)[column].shows_loss(loss)
        expect worst_after(screen, loss.group)[column] == hardship.worst_figure(loss).text()
      }
    }
  }
}

test "each column describes its own proposal's closures, and names who gives up most" (seed: u64) {
  proposals = random_plans(seed)
  screen = lagoon_screen(proposals, "c" + "\x1b[D".repeat(Int(seed % 2)), (99, 140))
  below_bars = (screen.cut_text("\nLiners   ").1 else panic("there are no bars")).lines()[1..]
  shown = screens.compared(screen, proposals)
  width = 84 / shown.size
  for column, proposal in shown {
    text = unwrapped(
      below_bars.map(line => screens.cells(line, 16 + column * width, width - 2)).join(" ")
    )
    expect text.starts_with(words.verdict(impact.assess(lagoon(), proposal.closures)))
    expect listener.closures(lagoon(), text)
      == proposal.closures.map(area => listener.audible(area))
  }
}

test "a fourth proposal is compared with the two before it" {
  screen = screens.screen_on(samples.kelapa_bay(), [], "naf\rpnaf \rppc")
  (banner, some(rest)) = screen.cut_text("Kelapa Bay · Proposal 4 (4 of 4)") else panic("no title")
  expect unwrapped(rest.lines()[1]) == "Proposal 2 Proposal 3 Proposal 4"
  expect unwrapped(banner)
    == "NO GROUNDS LEFT: in Proposal 2, Net crews (all year), Hand liners (all year), "
      + "Spear divers (Mar-Nov)"
}

test "only the last page is filled out, with the proposals just before it, in their order" {
  (count, at, first) = each((2, 1, 0), (4, 2, 0), (4, 3, 1), (5, 3, 2), (7, 5, 3), (7, 6, 4))
  screen = lagoon_screen(plans()[..count], "c" + "\x1b[C".repeat(at))
  expect screens.compared(screen, plans()) == plans()[first..count].first_items(3)
}

test "each group's worst figure is under each proposal" {
  screen = bay_screen("naf\rpnbd\rc")
  expect samples.kelapa_bay().groups.map(group => worst_after(screen, group.name).join(" "))
    == ["97% 0%", "0% 0%", "0% 11%", "60% 0%", "0% 11%"]
}
