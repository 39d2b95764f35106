import ./samples { cove, cove_text, practice_map }

// Returns what's said about the sample map after one edit.
fn complaint(before: Str, after: Str) -> Text {
  _ = parse(cove_text.replace(before, after)) catch e {
    return if e.line is some(line) { "{line}: {e.message}" } else { e.message }
  }

  "accepted"
}

test "a map is read" {
  chart = cove()
  expect (chart.title, chart.columns(), chart.rows()) == ("Cove", 6, 4)
  expect chart.terrain[1] == [:reef, :reef, :water, :reef, :seagrass, :seagrass]
  expect chart.sea().size == 12 and chart.gear == ["nets", "traps"]
  expect chart.landmarks[1]
    == Landmark { key: 'B', name: "the rock", square: Square { column: 2, row: 3 } }

  ground = chart.groups[0].grounds[1]
  expect (ground.gear, ground.monthly_catch, ground.squares.size) == ("nets", 300, 6)
  expect ground.months == [:february, :march]
}

test "paint on land isn't part of a ground" { expect cove().groups[0].grounds[0].squares.size == 4 }

test "a square that's in two of a ground's places is in the ground once" {
  sheet = "places:\n  ######\n  .cc...\n  a.....\n  ######\n"
  chart = parse(sheet + cove_text.replace("a b; traps", "a c a; traps"))
  expect chart.groups[1].grounds[0].squares.size == 5
}

test "a month that's written twice is in the ground once" {
  expect parse(cove_text.replace("Jan-Feb", "Feb, Jan-Feb, january")) == cove()
}

test "a file from Windows is read, with its comments" {
  expect parse("\u{feff}// Surveyed in May\r\n\r\n" + cove_text.replace("\n", "\r\n")) == cove()
}

test "a mistake in the layout is explained" {
  expect complaint("title:", "name:").starts_with("1: a line has to begin with one of these")
  expect complaint("title: Cove", "") == "there's no `title:` line"
  expect complaint("gear:", "title:") == "2: this is a second `title:` line"
  expect complaint("gear:", " gear:") == "2: only the rows of `chart:` and `places:` are indented"
  expect complaint("##B###", "##B##") == "7: this row has 5 squares, and the chart has 6"
  expect complaint("  ######\n", "") == "11: this has 3 rows, and the chart has 4"
  expect complaint("aa####", "aa#####") == "12: this row has 7 squares, and the chart has 6"
}

test "a mistake in the landmarks is explained" {
  expect complaint("##B###", "##B#B#") == "9: `B` has to be on the chart exactly once"
  expect complaint("##B###", "######") == "9: `B` has to be on the chart exactly once"
  expect complaint("##B###", "##B#x#").starts_with("7: `x` isn't")
  expect complaint("the rock", "the mast").starts_with("9: another landmark has the same")
  expect complaint("B the rock", "the rock").starts_with("9: expected a letter and a name")
  expect parse("title: T\nchart:\n A.\nlandmark: A a") fails Mistake {
    line: none,
    message: "a sight line needs two landmarks",
  }
}

test "a mistake in the groups is explained" {
  expect complaint("nets, traps", "nets, nets") == "2: `nets` is listed twice"
  expect complaint("Trappers", "Netters") == "19: another group has the same name"
  expect complaint("group: Netters", "") == "17: this needs a `group:` above it"
  expect complaint("fishes: a b", "//") == "the group `Trappers` has no `fishes:` line"
  expect complaint("a; nets", "z; nets") == "17: no sea is painted with `z`"
  expect complaint("a; nets", "; nets") == "17: the places are missing"
  expect complaint("a; nets", "a; net") == "17: `net` isn't on the `gear:` line"
  expect complaint("a; nets", "a nets").starts_with("17: expected places, gear")
  expect complaint("Jan-Feb", "winter").starts_with("17: expected months")
  expect complaint("100", each("0", "-1", "1.5", "1000000001")).starts_with("17: the catch has")
}

test "a damaged map is read or refused, and never crashes" (at: u16, cut: u8, added: Text) {
  start = at % cove_text.size
  _ = parse(cove_text[..start] + added + cove_text[min(start + cut, cove_text.size)..]) catch _ {}
}

test "the practice map is valid" { expect parse(practice_map).groups.size == 5 }
