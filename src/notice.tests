// The notice that the program opens on, as it's seen and worked.
import ./app { App }
import ./meeting { Meeting }
import ./samples { lagoon, plans, random_plans, with_no_limit }
import ./screens { Desk, banner_of, lagoon_screen, stranded_by, unwrapped }

// Opens the lagoon as if the proposals had been saved when it had no traps, and types the keys.
fn notice_after(proposals: [Proposal], keys: Str, size: (Int, Int) = (80, 24)) -> Text {
  at_last_save = Survey { ..survey.of(lagoon()), gear: ["nets", "hand lines", "spears"] }
  var desk = Desk.new(App.new(Meeting.new(lagoon(), with_no_limit(proposals)), at_last_save), size)
  desk.press(keys)
}

test "the notice stays until Enter or Esc, and no other key does anything" {
  expect notice_after(plans(), "").contains("It now covers a new kind of gear: traps.")
  expect notice_after(plans(), "nemtxpdrXcwgsu? \t\x7f\x1b[C") == notice_after(plans(), "")
  expect notice_after(plans(), "xX" + each("\r", "\x1b")) == lagoon_screen(plans(), "")
}

test "a long notice scrolls, under the banner" {
  proposals = plans() + plans() + [Proposal { ..plans()[1], name: "Last" }]
  at_the_end = notice_after(proposals, "\x1b[B".repeat(60))
  expect not notice_after(proposals, "").contains("Last (15 of 15)")
  expect at_the_end.contains("Last (15 of 15)")
  expect banner_of(at_the_end) == banner_of(notice_after(proposals, ""))
}

test "proposals with blank or repeated names are told apart" {
  proposals = ["Twin", "", "Twin"].map(name => Proposal { ..plans()[1], name })
  reason = "It now covers a new kind of gear: traps."
  expect unwrapped(notice_after(proposals, ""))
    .contains("Twin (1 of 3) {reason} (2 of 3) {reason} Twin (3 of 3) {reason}")
}

test "the notice's banner covers each proposal that's named on the screen" (seed: u64) {
  screen = notice_after(random_plans(seed), "", (80, 80))
  if screens.notice_in(screen) is none { return }

  below_banner = screen.cut_text("Lagoon ·").1 else panic("there's no title")
  named = random_plans(seed)
    .filter(proposal => below_banner.contains(proposal.name) and stranded_by(proposal) != "")
    .map(proposal => "in {proposal.name}, {stranded_by(proposal)}")
  expect banner_of(screen)
    == if named.is_empty() { screens.all_clear } else { "NO GROUNDS LEFT: {named.join("; ")}" }
}

test "the notice doesn't crash for lack of room" {
  expect notice_after(plans(), "\x1b[B", (each(0, 1, 2, 15), each(0, 1, 5))).lines().size <= 5
}

test "the notice has just the closures that the keys refuse to fix as they are" (seed: u64) {
  set_time_limit(120s)
  proposals = random_plans(seed)
  var told = List<Text>()
  for at, proposal in proposals {
    refused = List.filled_by(proposal.closures.size, number => number).filter(number => {
      lagoon_screen([proposal], "\t".repeat(number) + "m\r").contains("No water lies inside")
    })

    if not refused.is_empty() { told.push("{proposal.name} ({at + 1} of {proposals.size})") }
    told.append(refused.map(number => {
      "Closure {number + 1} has no room for a boat. Mend its edges, or remove it."
    }))
  }

  meeting = Meeting.new(lagoon(), with_no_limit(proposals))
  var desk = Desk.new(App.new(meeting, survey.of(lagoon())), (80, 80))
  expect screens.notice_in(desk.press("")) == if told.is_empty() { none } else { told.join(" ") }
  expect desk.app.meeting.proposals() == proposals
}
