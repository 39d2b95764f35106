import ./calendar { Month }
import ./samples { area, cove }

test "each stranded group is named with its months" {
  expect names(impact.assess(cove(), [area("AB", [:march], ["nets"])])) is none
  expect names(impact.assess(cove(), [area("AC", Month.all, ["nets", "traps"])]))
    == "Netters (Jan-Mar), Trappers (all year)"
}

test "names that don't fit at once are shown in turn" {
  stranded = List.filled_by(40, number => "<Crew{number}>")
  var session = ui.Session.new((30, 6)), seen = ""
  for _ in 0..6 {
    frame =
      session.render((edit provider) => with ui.View = edit provider { show(stranded, 30, 6) })
    seen.add(frame.text())
    expect session.next_timeout() == page_time
    session.advance(page_time)
  }

  expect stranded.all(name => seen.contains(name))
}
