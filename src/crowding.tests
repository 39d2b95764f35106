// What the meeting can still read when names are long, or there's too much for the screen.
import ./chart { Chart }
import ./closure { Proposal }
import ./samples { lagoon, plans }
import ./screens { lagoon_screen, screen_on }

test "groups whose names begin alike are told apart beside the map" {
  var chart = lagoon()
  chart.groups[1].name = "Net crews of the north shore"
  chart.groups[3].name = "Net crews of the south shore"
  screen = screen_on(chart, [], "")
  expect screen.contains("north shore") and screen.contains("south shore")
}

test "proposals whose names begin alike are told apart in the comparison" {
  proposals =
    ["spring", "autumn"].map(season => Proposal { name: "Elders' plan, shut in {season}" })
  screen = lagoon_screen(proposals + [Proposal { name: "Quiet" }], "c\x1b[D")
  expect screen.contains("spring") and screen.contains("autumn")
}

test "a map's long title doesn't hide which proposal is shown" {
  title = "The lagoon and the outer islands, as the fishers' cooperative surveyed them in May"
  expect screen_on(Chart { ..lagoon(), title }, plans(), "").contains("Elders (1 of 7)")
}
