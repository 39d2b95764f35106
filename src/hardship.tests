import ./samples { even_loss }

// A group that fishes from January on, and loses these parts of 1000.
fn losing(group: Str, parts: [Int]) -> Loss {
  shares = Month.all.map(month => parts.get(Int(month)).map(part => share.percent(part, 1000)))
  Loss { ..even_loss(group, 1, 1000), shares }
}

fn impact_of(losses: [Loss]) -> Impact { Impact { ..impact.assess(samples.cove(), []), losses } }

test "the worst months are all that show the highest figure, even if their shares differ" {
  for (parts, figure, months) in [
    ([504, 100, 495], "50%", "Jan, Mar"),
    ([0, 9, 1], "<1%", "Feb-Mar"),
    ([9, 10, 0], "1%", "Feb"),
    ([990, 991, 999], ">99%", "Feb-Mar"),
    ([1000, 999, 990], "100%", "Jan"),
    ([0, 0, 0], "0%", "Jan-Mar"),
  ] {
    expect worst_figure(losing("G", parts)).text() == figure
    expect calendar.brief(worst_months(losing("G", parts))) == months
  }
}

test "groups go by their worst figure, and those that show the same one by the map's order" {
  losses = [losing("A", [495]), losing("B", [0, 510]), losing("C", [504, 504]), losing("D", [0])]
  expect ranked(impact_of(losses)).map(loss => loss.group) == ["B", "A", "C", "D"]
}
