import ./app { App }
import ./closure { Proposal }
import ./limit { Limit }
import ./samples { lagoon, plans, random_plans, with_no_limit }
import ./screens { Desk }
import ./work { Work }

// Copies the words out by hand, proposal by proposal, from a screen that's too large to wrap them.
fn copied_from_the_screen(meeting: Meeting) -> Text {
  var desk = Desk.new(App { meeting }, (250, 80)), copied = "Lagoon\n"
  for at in 0..meeting.entries().size {
    // The banner and the title bar are above the words, and the hints are below them.
    rows = desk.press(if at == 0 { "w" } else { "\x1b[C" }).lines()
    body = rows[2..rows.size - 1].map(row => "{row.trim_prefix(" ")}").join("\n")
    copied.add("{body.trim_end()}\n")
  }

  copied
}

test "the sheet has each proposal's words screen, line for line" (seed: u64, limit: Limit?) {
  meeting = Meeting.new(lagoon(), Work { proposals: random_plans(seed), limit })
  expect text(meeting) == copied_from_the_screen(meeting)
}

test "more proposals than the comparison has room for are all printed, from the first" {
  var meeting = Meeting.new(lagoon(), Work { proposals: plans(), limit: 50 })
  expected = copied_from_the_screen(meeting)
  meeting.turn(3)
  expect text(meeting) == expected and expected.count(" has ") == 7
}

test "proposals that are alike, or have no name, are each printed" {
  name = each("Twin", "")
  meeting = Meeting.new(lagoon(), with_no_limit([Proposal { name }, Proposal { name }]))
  expect text(meeting).count("\n\n{name} has 0 closures.\n") == 2
}

test "a name is printed as the screen draws it, whatever it holds" {
  odd = each(
    "\t",
    "\t\t",
    "\n",
    "\n\n",
    "\r",
    "\r\n",
    "\x0b",
    "\x0c",
    "\u{85}",
    "\u{2028}",
    "\u{2029}",
    "\x00",
    "\x07",
    "\x1b[31m",
    "\x7f",
    "\u{9b}",
    "\u{61c}",
    "\u{200e}",
    "\u{200f}",
    "\u{202a}",
    "\u{202e}",
    "\u{2066}",
    "\u{2069}",
    "\u{200d}",
    "é",
    "湾\t",
  )
  meeting = Meeting.new(lagoon(), with_no_limit([Proposal { name: "West{odd}bay" }]))
  expect text(meeting) == copied_from_the_screen(meeting)
}

test "the map's names can't send codes to the printer either, and its title stays on one line" {
  var chart = lagoon()
  chart.title = "La\x0cgoon\x1b[2J"
  chart.groups[0].name = "Net\x1bters"
  printed = text(Meeting.new(chart, with_no_limit([])))
  expect printed.starts_with("La?goon?[2J\n\n") and printed.contains("\nNet?ters would give up")
}
