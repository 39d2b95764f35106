import extra/term_ui as ui
import ./app { App }
import ./closure { Proposal }
import ./limit { Limit }
import ./samples { lagoon, plans, random_plans }
import ./screens

// Copies the words out by hand, proposal by proposal, from a screen that's too large to wrap them.
fn copied_from_the_screen(meeting: Meeting) -> Text {
  var app = App { meeting }, session = ui.Session.new((250, 80)), copied = "Lagoon\n"
  session.send_keys("w", uses_alt: false)
  for _ in meeting.entries() {
    // The banner and the title bar are above the words, and the hints are below them.
    rows = screens.render(edit session, edit app).lines()
    body = rows[2..rows.size - 1].map(row => "{row.trim_prefix(" ")}").join("\n")
    copied.add("{body.trim_end()}\n")
    session.send_keys("\x1b[C", uses_alt: false)
  }

  copied
}

test "the sheet has each proposal's words screen, line for line" (seed: u64, agreed: Limit?) {
  meeting = Meeting.new(lagoon(), random_plans(seed), agreed)
  expect text(meeting) == copied_from_the_screen(meeting)
}

test "more proposals than the comparison has room for are all printed, from the first" {
  var meeting = Meeting.new(lagoon(), plans(), 50)
  expected = copied_from_the_screen(meeting)
  meeting.turn(3)
  expect text(meeting) == expected and expected.count(" has ") == 7
}

test "proposals that are alike, or have no name, are each printed" {
  name = each("Twin", "")
  meeting = Meeting.new(lagoon(), [Proposal { name }, Proposal { name }])
  expect text(meeting).count("\n\n{name} has 0 closures.\n") == 2
}
