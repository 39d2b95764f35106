// These tests press keys, and look at what becomes of the proposals.
import random
import extra/term_ui as ui
import ./closure { Proposal }
import ./limit { Limit }
import ./samples { area_on, lagoon, plans }
import ./screens { desk_on, lagoon_screen, meeting_after }
import ./sight { Square }

fn proposals_after(keys: Str) -> List<Proposal> {
  meeting_after(lagoon(), plans(), keys).proposals()
}

// The sample proposals, with another closure in place of the first one's second.
fn with_second(sides: Str, months: [Month], gear: [Text]) -> List<Proposal> {
  var proposals = plans()
  proposals[0].closures[1] = area_on(lagoon(), sides, months, gear)
  proposals
}

test "an edit changes the selected edge or term of the selected closure, and nothing else" {
  months: List<Month> = [:may, :september]
  gear: List<Text> = ["nets", "hand lines", "spears"]
  expect with_second("BA DC", months, gear) == plans()

  expect proposals_after("\t\x7f") == with_second("DC", months, gear)
  expect proposals_after("\t\x1b[B\x7f") == with_second("BA", months, gear)
  expect proposals_after("\t\x1b[Bm \r") == with_second("BA CD", months, gear)
  expect proposals_after("\tebe\r") == with_second("BA DC BE", months, gear)
  expect proposals_after("\tt\x1b[D ") == with_second("BA DC", months + [:december], gear)
  expect proposals_after("\tt\t\x1b[D ") == with_second("BA DC", months, gear[..2])
  expect proposals_after("\tta") == with_second("BA DC", Month.all, gear)
  expect proposals_after("\tt\ta") == with_second("BA DC", months, lagoon().gear)
}

test "x removes the selected closure, and says so" {
  at = each(0..3)
  var expected = plans()
  _ = expected[0].closures.remove(at)
  expect proposals_after("\t".repeat(at) + "x") == expected
  expect lagoon_screen(plans(), "\t".repeat(at) + "x").contains("The closure is removed.")
}

test "X removes the current proposal, and says which" {
  expect proposals_after("\x1b[CX") == plans()[..1] + plans()[2..]
  expect lagoon_screen(plans(), "\x1b[CX").contains("Quiet is removed.")
}

test "undo turns to the proposal that it changes, and says so" {
  keys = "\x1b[Cx\x1b[C\x1b[Cu"
  expect proposals_after(keys) == plans()
  expect lagoon_screen(plans(), keys).contains("Lagoon · Quiet (2 of 7)")
  expect lagoon_screen(plans(), keys).contains("The last change is undone.")
}

test "looking changes nothing, and nor does an edge or a name that's given up" {
  looks = each("gs\t\x1b[B\x1b[C", "c\x1b[CxXw\x1b[DxXu\r", "?x", "t\t\x1b[C\r")
  expect proposals_after(looks + each("", "nab\x1b", "ecd\x1b", "m \x1b", "rxX\x1b", "lxX\x1b"))
    == plans()
}

test "the comparison highlights the current proposal, which is the one that Enter goes back to" {
  at = each(0..7)
  var desk = desk_on(lagoon(), plans())
  _ = desk.press("c" + "\x1b[C".repeat(at))
  expect ui.highlighted_text(desk.frame()).lines()[1].trim() == plans()[at].name
  expect desk.press("\r").contains("Lagoon · {plans()[at].name} (")
}

test "both sides of one sight line don't make a closure" {
  expect lagoon_screen([], "ncd\recd \r").contains("No water lies inside these edges.")
}

// Tries a boat at the middle, the sides and the corners of each square of sea, and returns for each
// square how many of those 9 spots are clear of every edge, on its closed side.
fn moorings(area: Closure) -> List<Size> {
  lagoon().sea().map(square => {
    spots = List.filled_by(9, at => Square {
      column: square.column * 2 + at % 3 - 1,
      row: square.row * 2 + at / 3 - 1,
    })

    spots.count(spot => area.edges.all(edge => {
      (a, b) = (edge.from.square, edge.to.square)
      (b.column - a.column) * (spot.row - a.row * 2)
        > (b.row - a.row) * (spot.column - a.column * 2)
    }))
  })
}

test "a closure has room for a boat, and an edge is fixed if it leaves a whole square" (seed: u64) {
  set_time_limit(120s)
  var desk = desk_on(lagoon(), []), chance = random.new(seed)
  _ = desk.press("n\r")
  for _ in 0..12 {
    var letters = ["a", "b", "c", "d", "e"]
    chance.shuffle(edit letters)
    start = ["n", "e", "e", "m"][chance.below(4)]
    _ = desk.press("{start}{letters[0]}{letters[1]}{" ".repeat(chance.below(2))}\r")
    if desk.app.mode is :drawing(refused) {
      expect not moorings(refused.closure()).has(9)
      desk.app.mode = :browsing
    }

    for area in desk.app.meeting.closures() { expect moorings(area).sum() > 0 }
  }
}

// Returns the screen and the proposals after these keys, and after each of four presses of u.
fn way_back_after(keys: Str) -> List<(Text, List<Proposal>)> {
  var desk = desk_on(lagoon(), plans())
  List.filled_by(5, presses => {
    screen = desk.press(if presses == 0 { keys } else { "u" })
    (screen, desk.app.meeting.proposals())
  })
}

test "whatever is begun and then cancelled with Esc, it's as if it had never been" (seed: u64) {
  set_time_limit(120s)
  var chance = random.new(seed)
  changes: List<Text> = ["\t", "\x1b[C", "d", "u", "nab\r", "t \r", "t\tat", "t \x1b", "l40\r"]
  tries: List<Text> = [" ", " ", "5", "a", "b", "u", "\t", "\x1b[B", "\x1b[C", "\x1b[D"]
  earlier = List.filled_by(chance.below(4), _ => changes[chance.below(changes.size)]).join("")
  tried = List.filled_by(chance.below(8), _ => tries[chance.below(tries.size)]).join("")

  // On the map, Esc only clears what the last key said.
  untried = way_back_after("{earlier}\x1b")
  for start in ["t", "n", "e", "m", "r", "l"] {
    expect way_back_after("{earlier}{start}{tried}\x1b") == untried
  }
}

test "Enter and t keep the ticks, which u takes back one at a time" {
  ticked = "t \x1b[C " + each("\r", "t")
  expect proposals_after(ticked)[0].closures[0].months == Month.all[2..]
  expect proposals_after(ticked + "u")[0].closures[0].months == Month.all[1..]
  expect proposals_after(ticked + "uu") == plans()
}

// Returns the limit and the number of closures, after these keys on the practice map.
fn limit_and_closures_after(keys: Str) -> (Limit?, Size) {
  meeting = meeting_after(samples.kelapa_bay(), [], keys)
  (meeting.limit(), meeting.closures().size)
}

test "an answer that isn't a limit is refused with the reason, and changes nothing" {
  refused = "l50\rl" + each("0", "100", "12.5", "half") + "\r"
  expect screens.bay_screen(refused).contains("The limit has to be")
  expect limit_and_closures_after(refused) == (50, 0)
  expect limit_and_closures_after(refused + "\x1bu") == (none, 0)
  expect screens.bay_screen(refused + "\x7f".repeat(4) + "50\r") == screens.bay_screen("l50\r")
}

test "u takes back each change to the limit in its turn, and the same limit is no change" {
  keys = "l\rl50\rl50\rnaf\rl\r"
  expect List.filled_by(4, presses => limit_and_closures_after(keys + "u".repeat(presses)))
    == [(none, 1), (50, 1), (50, 0), (none, 0)]
  expect screens.bay_screen(keys + "uuuu").contains("There's nothing to undo.")
}

test "one limit serves every proposal, whatever becomes of them" {
  expect limit_and_closures_after("naf\rl50\r" + each("p", "d", "X", "x", "rA\r", "t \x1b")).0 == 50
  expect proposals_after("l50\rl7\r" + each("", "l\r", "u")) == plans()
}
