// A Session runs the view with no terminal.
import ./meeting { Meeting }
import ./samples { cove }

// Returns the text on the screen after these keys are typed.
fn screen_after(keys: Str) -> Text {
  var app = App { meeting: Meeting.new(cove(), []) }, session = ui.Session.new((80, 24))
  session.send_keys(keys, uses_alt: false)
  frame = session.render((edit provider) => with ui.View = edit provider { show(edit app) })
  frame.text()
}

test "the map is shown" {
  expect screen_after("").contains("Cove") and screen_after("").contains("****")
}

test "g and s go through the groups' grounds and the months" {
  expect screen_after("gss").contains("February: grounds of Netters")
  expect screen_after("gss").contains("oooo") and not screen_after("gssss").contains("oooo")
  expect screen_after("ggg" + "s".repeat(13)) == screen_after("")
}

test "the bars and the banner follow an edge before it's fixed" {
  screen = screen_after("nab")
  expect screen.contains("Closing west of the sight line through the mast and the rock")
  expect screen.starts_with("NO GROUNDS LEFT: Netters (Jan)")
  expect screen.lines().any(line => line.contains("Reef") and line.contains("67%"))
  expect screen.contains("Trappers would give up the most.")
  expect screen_after("nab ").starts_with("NO GROUNDS LEFT: Netters (Mar)")
}

test "Esc drops the edge, and Enter fixes it" {
  expect screen_after("nab\x1b") == screen_after("")
  expect screen_after("nab\r").contains("Closure 1 of 1: all year; all gear")
}

test "an edge isn't fixed halfway through its letters, or with no water inside" {
  expect screen_after("na\r").contains("Choose a second landmark to go with the mast.")
  expect screen_after("nab\rebc \r").contains("No water lies inside these edges.")
  expect screen_after("nz").contains("No landmark is marked z.")
}

test "edges are added, moved and removed" {
  expect screen_after("nab \rebc\r").contains("> 2/2 south-east of the sight line through the rock")
  expect screen_after("nab \rebc\r\x1b[Amac\r").contains("> 1/2 south of")
  expect screen_after("nab\reac\r\x7f") == screen_after("nab\r")
  expect screen_after("nab\r\x7f").contains("A closure needs an edge.")
}

test "the selected closure is removed, and undo brings it back" {
  expect screen_after("nab\rnac\r\tx").contains("> 1/1 south of")
  expect screen_after("nab\rnac\r\txu").contains("Closure 1 of 2")
  expect screen_after("u").contains("There's nothing to undo.")
}

test "months and gear are ticked one by one, or a row at a time" {
  expect screen_after("nab\rt ").contains("Closure 1 of 1: Feb-Dec; all gear")
  expect screen_after("nab\rta \x1b[D \t\x1b[C \r").contains("Closure 1 of 1: Dec-Jan; nets")
  expect screen_after("nab\rta\ta").contains("Closure 1 of 1: no months; no gear")
  expect screen_after("nab\rt a\t a\r") == screen_after("nab\r")
}

test "opening a month or a kind of gear takes a group off the banner" {
  expect screen_after("nab\rt").starts_with("NO GROUNDS LEFT: Netters (Jan)")
  expect screen_after(each("nab\rt ", "nab\rt\t ")).starts_with("No group is left")
}

test "proposals are added, copied, renamed and removed" {
  expect screen_after("nab\rp").contains("Proposal 2 (2 of 2)")
  expect screen_after("nab\rp").contains("no closures yet")
  expect screen_after("nab\rdrQuiet quay\r").contains("Quiet quay (2 of 2)")
  expect screen_after("nab\rd").contains("Closure 1 of 1")
  expect screen_after("prProposal 1\r").contains("A proposal needs a name of its own.")
  expect screen_after("rNo\x1b") == screen_after("")
  expect screen_after("nab\rp\x1b[DX").contains("Proposal 2 (1 of 1)")
  expect screen_after("nab\rXu").contains("Closure 1 of 1")
}

test "proposals are compared side by side, and the banner covers each of them" {
  screen = screen_after("nab\rdm \rc")
  expect screen.starts_with(
    "NO GROUNDS LEFT: Netters (Jan) in Proposal 1; Netters (Mar) in Proposal 2"
  )
  expect screen.lines()
    .any(line => line.words().filter(word => word.ends_with("%")) == ["67%", "33%"])
  expect screen.contains("west of") and screen.contains("east of")
}

test "proposals that don't fit side by side are reached by the arrows" {
  expect not screen_after("pppc").contains("Proposal 3")
  expect screen_after("pppc\x1b[D").contains("Proposal 1")
}
