import ./impact
import ./samples { cove, lagoon, plans, random_plans }
import ./screens { all_clear, banner_of, cove_screen, desk_on, lagoon_screen, stranded_by }

test "the map is shown" {
  expect cove_screen("").contains("Cove") and cove_screen("").contains("****")
}

test "g and s go through the groups' grounds and the months" {
  expect cove_screen("gss").contains("February: grounds of Netters")
  expect cove_screen("gss").contains("oooo") and not cove_screen("gssss").contains("oooo")
  expect cove_screen("ggg" + "s".repeat(13)) == cove_screen("")
}

test "the bars and the banner follow an edge before it's fixed" {
  screen = cove_screen("nab")
  expect screen.contains("Closing west of the sight line through the mast and the rock")
  expect screen.starts_with("NO GROUNDS LEFT: Netters (Jan)")
  expect screen.lines().any(line => line.contains("Reef") and line.contains("67%"))
  expect screen.contains("Trappers would give up the most.")
  expect cove_screen("nab ").starts_with("NO GROUNDS LEFT: Netters (Mar)")
}

test "Esc drops the edge, and Enter fixes it" {
  expect cove_screen("nab\x1b") == cove_screen("")
  expect cove_screen("nab\r").contains("Closure 1 of 1: all year; all gear")
}

test "an edge isn't fixed halfway through its letters, or with no water inside" {
  expect cove_screen("na\r").contains("Choose a second landmark to go with the mast.")
  expect cove_screen("nab\rebc \r").contains("No water lies inside these edges.")
  expect cove_screen("nz").contains("No landmark is marked z.")
}

test "edges are added, moved and removed" {
  expect cove_screen("nab \rebc\r").contains("> 2/2 south-east of the sight line through the rock")
  expect cove_screen("nab \rebc\r\x1b[Amac\r").contains("> 1/2 south of")
  expect cove_screen("nab\reac\r\x7f") == cove_screen("nab\r")
  expect cove_screen("nab\r\x7f").contains("A closure needs an edge.")
}

test "the selected closure is removed, and undo brings it back" {
  expect cove_screen("nab\rnac\r\tx").contains("> 1/1 south of")
  expect cove_screen("nab\rnac\r\txu").contains("Closure 1 of 2")
  expect cove_screen("u").contains("There's nothing to undo.")
}

test "months and gear are ticked one by one, or a row at a time" {
  expect cove_screen("nab\rt ").contains("Closure 1 of 1: Feb-Dec; all gear")
  expect cove_screen("nab\rta \x1b[D \t\x1b[C \r").contains("Closure 1 of 1: Dec-Jan; nets")
  expect cove_screen("nab\rta\ta").contains("Closure 1 of 1: no months; no gear")
  expect cove_screen("nab\rt a\t a\r") == cove_screen("nab\r")
}

test "opening a month or a kind of gear takes a group off the banner" {
  expect cove_screen("nab\rt").starts_with("NO GROUNDS LEFT: Netters (Jan)")
  expect cove_screen(each("nab\rt ", "nab\rt\t ")).starts_with("No group is left")
}

test "proposals are added, copied, renamed and removed" {
  expect cove_screen("nab\rp").contains("Proposal 2 (2 of 2)")
  expect cove_screen("nab\rp").contains("no closures yet")
  expect cove_screen("nab\rdrQuiet quay\r").contains("Quiet quay (2 of 2)")
  expect cove_screen("nab\rd").contains("Closure 1 of 1")
  expect cove_screen("prProposal 1\r").contains("A proposal needs a name of its own.")
  expect cove_screen("rNo\x1b") == cove_screen("")
  expect cove_screen("nab\rp\x1b[DX").contains("Proposal 2 (1 of 1)")
  expect cove_screen("nab\rXu").contains("Closure 1 of 1")
}

test "proposals are compared side by side, and the banner covers each of them" {
  screen = cove_screen("nab\rdm \rc")
  expect screen.starts_with(
    "NO GROUNDS LEFT: in Proposal 1, Netters (Jan); in Proposal 2, Netters (Mar)"
  )
  expect screen.lines()
    .any(line => line.words().filter(word => word.ends_with("%")) == ["67%", "33%"])
  expect screen.contains("west of") and screen.contains("east of")
}

test "the comparison's banner turns with its pages" {
  expect banner_of(lagoon_screen(plans(), "c"))
    == "NO GROUNDS LEFT: in Elders, Netters (Jan-Mar, May), Divers (Nov-Jan), Liners (Sep); "
      + "in North, Netters (Jan-Jun), Liners (Jul, Sep)"
  expect banner_of(lagoon_screen(plans(), "c" + "\x1b[C".repeat(each(3..6))))
    == "NO GROUNDS LEFT: in East, Netters (Jun), Liners (Jul); in South, Divers (Nov-Jan); "
      + "in Rest, Trappers (Aug)"
  expect banner_of(lagoon_screen(plans(), "c\x1b[D"))
    == "NO GROUNDS LEFT: in South, Divers (Nov-Jan); in Rest, Trappers (Aug); "
      + "in West, Netters (Mar)"
}

test "at any width, the comparison's banner covers just the proposals that are on the screen" {
  for columns in [40, 56, 57, 77, 78, 99, 120, 141, 200] {
    for at in 0..plans().size {
      screen = lagoon_screen(plans(), "c" + "\x1b[C".repeat(at), (columns, 24))
      named = screens.compared(screen, plans())
        .filter(proposal => stranded_by(proposal) != "")
        .map(proposal => "in {proposal.name}, {stranded_by(proposal)}")
      expect banner_of(screen)
        == if named.is_empty() {
          tui.truncate(all_clear, columns)
        } else {
          "NO GROUNDS LEFT: {named.join("; ")}"
        }
    }
  }
}

test "every other screen's banner has the current proposal's groups and months" (seed: u64) {
  proposals = random_plans(seed)
  at = Int(seed % 5) % proposals.size
  named = stranded_by(proposals[at])
  for keys in ["", "gs", "m", "t", "r", "l", "w", "h", "?"] {
    expect banner_of(lagoon_screen(proposals, "\x1b[C".repeat(at) + keys))
      == if named == "" { all_clear } else { "NO GROUNDS LEFT: {named}" }
  }
}

test "on a small screen, the banner's pages add up to all of it, whatever is below" {
  var desk = desk_on(lagoon(), plans(), (20, 4)), seen = ""
  _ = desk.press(each("", "t", "w", "h", "?"))
  for _ in 0..3 {
    seen.add(" " + desk.frame().text().lines()[..2].join(" "))
    desk.session.advance(desk.session.next_timeout() else panic("the banner has no timer"))
  }

  expect screens.unwrapped(seen)
    == "NO GROUNDS LEFT: Netters (Jan-Mar, May), Divers (Nov-Jan), Liners (Sep)"
}

test "proposals that don't fit side by side are reached by the arrows" {
  expect not cove_screen("pppc").contains("Proposal 1")
  expect cove_screen("pppc\x1b[D").contains("Proposal 1")
}

test "a proposal is shown in words" {
  screen = cove_screen("nab\rw")
  expect screen.contains("Proposal 1 has 1 closure.")
  expect screen.contains("west of the sight line through the mast and the rock.")
  expect screen.contains("Netters would have nowhere to fish in January.")
  expect cove_screen("nab\rw\r") == cove_screen("nab\r")
}

test "? lists the keys" {
  expect cove_screen("?").contains("Move the selected edge")
  expect cove_screen("?\r") == cove_screen("")
}

test "stranded groups are named on every screen, even a small one" {
  size = each((24, 8), (40, 6), (80, 2), (80, 24), (200, 60))
  screen = cove_screen("nac\r" + each("", "m", "t", "r", "l", "c", "w", "h", "?", "\x7f"), size)
  expect screen.replace("\n", " ")
    .words()
    .list()
    .join(" ")
    .contains("Netters (Jan-Mar), Trappers (all year)")
}

test "a failed save is told on every screen" {
  keys = each("", "n", "t", "r", "l", "c", "w", "h", "?", "x")
  expect screens.unsaved_screen(lagoon(), plans(), keys).contains("NOT SAVED: the disk is full")
}

test "no screen crashes for lack of room" {
  var desk = desk_on(cove(), [], (each(0, 1, 2, 15), each(0, 1, 5)))
  _ = desk.press("nac\r" + each("", "l50\r") + each("", "m", "t", "r", "l", "c", "w", "h", "?"))
  expect desk.app.meeting.closures().size == 1
}

const key_choices: List<Text> = [
  "n", "e", "m", "t", "x", "p", "d", "r", "X", "c", "w", "g", "s", "u", "?", "a", "b", " ", "\r",
  "\t", "\x1b", "\x7f", "\x1b[A", "\x1b[B", "\x1b[C", "\x1b[D", "\x1b[Z", "nab\r", "nca\r", "ebc\r",
  "h", "l", "l50\r",
]

test "whatever is pressed, the figures are current and the stranded are named" (choices: [u8; 30]) {
  set_time_limit(120s)
  var desk = desk_on(cove(), [])
  for choice in choices {
    screen = desk.press(key_choices[choice % key_choices.size])
    app = desk.app
    effects = impact.assess(app.meeting.chart, app.shown().proposal.closures)
    expect app.shown().impact == effects
    expect app.closure() is not none or app.shown().proposal.closures.is_empty()
    for loss in effects.stranded() { expect screen.cut_text("Cove ·").0.contains(loss.group) }
  }
}

test "Shift-Tab goes back a closure, and Delete removes any of its edges but the last" {
  var desk = desk_on(samples.kelapa_bay(), [])
  expect desk.press("naf\rndf\reag\rnbe\r\x1b[Z").contains("Closure 2 of 3")

  edge = "> 1/1 north-west of the sight line through the radio mast and the white cliff"
  expect desk.press("\x1b[B\x1b[3~").contains(edge)
  refused = desk.press("\x1b[3~")
  expect refused.contains(edge)
  expect refused.contains("A closure needs an edge. Press x to remove the whole closure.")
}

test "a refused name stays in its prompt, and nothing is left of a prompt once it's closed" {
  var desk = desk_on(samples.kelapa_bay(), [])
  refused = desk.press("prProposal 1\r")
  expect refused.contains("New name: Proposal 1\nA proposal needs a name of its own.")

  renamed = desk.press("\x7f9\r")
  expect renamed.contains("Proposal 9 (2 of 2)") and not renamed.contains("a name of its own")

  expect desk.press("l0\r").contains("The limit has to be")
  reopened = desk.press("\x1br")
  expect reopened.lines().any(line => line.trim_end() == "New name:")
  expect not reopened.contains("The limit has to be")
}
