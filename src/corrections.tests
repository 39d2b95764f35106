// These tests hold one meeting after another, and correct the map in between.
import server/scenarios { HostProcess, read_file, run_command, write_file }
import ./listener
import ./machine { hold_meeting, on_the_practice_map, press, quit, screen_of, start_table }
import ./map_file
import ./samples { practice_map }
import ./screens { unwrapped, without_scroll_bar }

with scenarios

fn map_text() -> Text { read_file("bay.map") else panic("there's no map") }

fn correct_map(wrong: Str, right: Str) {
  expect map_text().count(wrong) == 1
  write_file("bay.map", map_text().replace(wrong, right))
}

// Adds a kind of gear, and a group that uses only that, on the west flats.
fn add_gear(gear: Str, group: Str) {
  correct_map("\ngear: ", "\ngear: {gear}, ")
  correct_map(
    "group: Gleaners",
    "group: {group}\nfishes: w; {gear}; all year; 100\ngroup: Gleaners",
  )
}

fn text_on(table: HostProcess) -> Text { unwrapped(without_scroll_bar(screen_of(table))) }

// Goes on to the map, and returns the screen that has the proposal in words.
fn words_of(table: HostProcess) -> Text {
  press(table, "\rw")
  text_on(table)
}

fn notice_on(table: HostProcess) -> Text? { screens.notice_in(text_on(table)) }

// Starts the table, reads its notice if it has one, and quits.
fn next_notice() -> Text? {
  table = start_table()
  notice = notice_on(table)
  expect quit(table) == 0
  notice
}

test "a closure of all gear covers gear that's added to the map, and the notice says so" {
  on_the_practice_map(() => {
    hold_meeting("ndf\r")
    add_gear("lamps", "Lamp fishers")
    table = start_table()
    expect notice_on(table) == "Proposal 1 (1 of 1) It now covers a new kind of gear: lamps."
    expect text_on(table)
      .starts_with("NO GROUNDS LEFT: in Proposal 1, Lamp fishers (all year), Gleaners (Nov-Mar)")

    spoken = words_of(table)
    expect spoken.contains("It is closed to all gear all year.")
    expect spoken.contains("of the seagrass is under a closure, and 91% is closed all year to all")
    expect spoken.contains("Lamp fishers would give up 100% of their catch, or about 1,200 kg")
    expect spoken.starts_with("NO GROUNDS LEFT: Lamp fishers (all year), Gleaners (Nov-Mar)")
  })
}

test "a closure of some gear keeps just that" {
  on_the_practice_map(() => {
    hold_meeting("ndf\rt\t\x1b[D \r")
    add_gear("lamps", "Lamp fishers")
    expect next_notice() is none
    spoken = words_of(start_table())
    expect spoken.contains("It is closed to nets, hand lines, traps and spears all year.")
    expect spoken.contains("Lamp fishers would give up nothing.")
  })
}

test "new gear is reported at every start, until a change is saved" {
  on_the_practice_map(() => {
    hold_meeting("ndf\r")
    saved = read_file("bay.json")
    add_gear("lamps", "Lamp fishers")
    expect next_notice() is not none
    hold_meeting("\rgw")
    expect read_file("bay.json") == saved and next_notice() is not none
    hold_meeting("\rp")
    expect next_notice() is none
  })
}

type GearStep = gear_added | all_closed | all_but_one_closed

test "whatever is added and saved later, a closure covers the gear that was read out" (
  steps: [GearStep; 5],
) {
  set_time_limit(120s)
  on_the_practice_map(() => {
    hold_meeting("ndf\r")

    // For each proposal, the gear that was named, or none for "all gear".
    var promises: List<List<Text>?> = [none]
    for number, step in steps {
      match step {
        :gear_added => add_gear("gear{number}", "Crew{number}")
        :all_closed => {
          hold_meeting("\rpndf\r")
          promises.push(none)
        }
        :all_but_one_closed => {
          hold_meeting("\rpndf\rt\t \r")
          promises.push(copy map_file.parse(map_text()).gear[1..])
        }
      }

      chart = map_file.parse(map_text())
      table = start_table()
      for promise in promises {
        expect listener.closures(chart, words_of(table))[0].gear == (promise else chart.gear)
        press(table, "\x1b[C")
      }

      expect quit(table) == 0
    }
  })
}

fn move_the_beacon_west() { correct_map("..........G", "G..........") }

test "a moved landmark is reported at every start, until a change is saved" {
  on_the_practice_map(() => {
    hold_meeting("ndg\rpnaf\r")
    saved = read_file("bay.json")
    expect words_of(start_table()).contains("76% of the reef")
    move_the_beacon_west()
    told = "Proposal 1 (1 of 2) A landmark of its edges has moved: the channel beacon."
    table = start_table()
    expect notice_on(table) == told and not text_on(table).contains("Proposal 2")

    spoken = words_of(table)
    expect spoken.contains("98% of the reef") and spoken.contains("Net crews would give up 54%")
    press(table, "\r")
    expect quit(table) == 0 and read_file("bay.json") == saved and next_notice() == told

    hold_meeting("\r\x1b[CrElders\r")
    expect next_notice() is none
  })
}

test "a landmark that no edge uses isn't reported, nor a catch, habitat, grounds or a letter" {
  on_the_practice_map(() => {
    hold_meeting("naf\r")
    move_the_beacon_west()
    correct_map("all year; 180", "all year; 200")
    expect next_notice() is none

    correct_map(`##C"""`, "##C***")
    correct_map("fishes: n; gleaning", "fishes: n b; gleaning")
    correct_map("#A#", "#Z#")
    correct_map("landmark: A", "landmark: Z")
    expect next_notice() is none
  })
}

// Swaps a landmark with the square that's this many characters further on in the map's text.
fn shift_landmark(key: u8, offset: Int) {
  var text = map_text().into_bytes()
  top = text.find_bytes("chart:") else panic("there's no chart")
  at = top + (text[top..].find(key) else panic("there's no such landmark"))
  text.swap(at, at + offset)
  write_file("bay.map", text)
}

type LandmarkKey = u8 where 'A' <= it <= 'G'
type LandmarkStep = moved_along(LandmarkKey) | moved_across(LandmarkKey) | put_back | change_saved

test "after any moves, the notice has just the proposals whose edges aren't as they were saved" (
  steps: [LandmarkStep; 4],
) {
  set_time_limit(120s)
  on_the_practice_map(() => {
    hold_meeting("ndg\rpnaf\rnce\rpndg\recg\r")
    keys_used = ["DG", "ACEF", "CDG"]
    var saved_with = map_file.parse(map_text())
    for step in steps {
      match step {
        :moved_along(key) => shift_landmark(key, 1)
        // A row takes 51 characters. G is near the bottom, so it goes north.
        :moved_across(key) => shift_landmark(key, if key == 'G' { -51 } else { 51 })
        :put_back => write_file("bay.map", practice_map)
        :change_saved => {
          hold_meeting("\rt \r")
          saved_with = map_file.parse(map_text())
        }
      }

      moved =
        map_file.parse(map_text()).landmarks.filter(mark => not saved_with.landmarks.has(mark))
      var told = List<Text>()
      for at, keys in keys_used {
        used = moved.filter(mark => keys.contains("{mark.key}"))
        if not used.is_empty() { told.push("Proposal {at + 1} ({at + 1} of 3)") }
        told.append(used.map(mark => "A landmark of its edges has moved: {mark.name}."))
      }

      expect next_notice() == if told.is_empty() { none } else { told.join(" ") }
    }
  })
}

// This was saved before files recorded the map. Its closure is both sides of one sight line.
const old_file = """
  \{"proposals": [\{"name": "Old", "closures": [\{
    "edges": [
      \{"from": "the radio mast", "to": "the channel beacon"},
      \{"from": "the channel beacon", "to": "the radio mast"}
    ],
    "months": ["january", "february", "march", "april", "may", "june", "july", "august",
      "september", "october", "november", "december"],
    "gear": ["nets", "hand lines", "traps", "spears", "gleaning"]
  }]}]}
  """

const no_room = "Old (1 of 1) Closure 1 has no room for a boat. Mend its edges, or remove it."

test "a closure with no room still counts, and is reported until it's mended or removed" {
  on_the_practice_map(() => {
    write_file("bay.json", old_file)
    table = start_table()
    expect notice_on(table) == no_room
    expect words_of(table).contains("of their catch, or about 202 kg a year.")
    expect quit(table) == 0 and read_file("bay.json") == old_file

    hold_meeting("\rt \r")
    expect next_notice() == no_room
    hold_meeting(each("\rx", "\r\x7f", "\rm \r"))
    expect next_notice() is none
  })
}

test "the limit is there at the next start, holds a corrected catch to it, and brings no notice" {
  on_the_practice_map(() => {
    hold_meeting("l50\r")
    table = start_table()
    expect screens.limit_row_of(screen_of(table)) == "Nobody is over the 50% limit."
    press(table, "naf\r")
    expect quit(table) == 0

    correct_map("Apr-Oct; 120", "Apr-Oct; 20")
    later = start_table()
    expect notice_on(later) is none
    expect screens.limit_row_of(screen_of(later))
      == "Over the 50% limit: Gleaners (all year), Trap setters (Oct-Apr)"
    press(later, "h")
    expect screens.months_after(screen_of(later), "Gleaners")[3..10].all(figure => figure == "87%!")
  })
}

test "printing tells of a correction beside the sheet, and leaves the notice for the next start" {
  on_the_practice_map(() => {
    hold_meeting("ndg\rpnaf\r")
    saved = read_file("bay.json")
    move_the_beacon_west()
    add_gear("lamps", "Lamp fishers")
    told = next_notice()

    result = run_command("--print bay.map bay.json")
    expect result.exit_code == 0
      and result.stderr.lines() == [
        "reserve: check Proposal 1 (1 of 2): A landmark of its edges has moved: the channel beacon.",
        "reserve: check Proposal 1 (1 of 2): It now covers a new kind of gear: lamps.",
        "reserve: check Proposal 2 (2 of 2): It now covers a new kind of gear: lamps.",
      ]
    expect result.stdout.starts_with("Kelapa Bay\n\nProposal 1 has 1 closure.\n")
    expect result.stdout.contains("98% of the reef") and not result.stdout.contains("check")
    expect read_file("bay.json") == saved and told is not none and next_notice() == told
  })
}

test "printing an older file tells of a closure with no room, and leaves the file as it was" {
  on_the_practice_map(() => {
    write_file("bay.json", old_file)
    result = run_command("--print bay.map bay.json")
    expect result.stderr.starts_with("reserve: check Old (1 of 1): Closure 1 has no room")
    expect result.exit_code == 0 and result.stdout.contains("or about 202 kg a year.")
    expect read_file("bay.json") == old_file
  })
}

fn gone(group: Str) -> Text { "A group is no longer on the map: {group}." }

test "groups that are cut off the map are reported, in print too, until a change is saved" {
  on_the_practice_map(() => {
    hold_meeting("ndg \r")
    saved = read_file("bay.json")
    write_file("bay.map", map_text().cut_text("group: Trap setters").0)
    told = [gone("Trap setters"), gone("Spear divers")]
    table = start_table()
    expect screen_of(table).contains("\n {told[0]}\n {told[1]}\n")
    expect not screen_of(table).contains("Check these proposals") and quit(table) == 0

    result = run_command("--print bay.map bay.json")
    expect result.exit_code == 0 and result.stderr == "reserve: {told[0]}\nreserve: {told[1]}\n"
    expect result.stdout.contains("Gleaners") and not result.stdout.contains("no longer")
    expect read_file("bay.json") == saved and next_notice() == told.join(" ")

    hold_meeting("\rl50\r")
    expect next_notice() is none
  })
}

test "a renamed group counts as gone, and comes before any proposal" {
  on_the_practice_map(() => {
    hold_meeting("naf\r")
    correct_map("group: Gleaners", "group: Shell gatherers")
    shift_landmark('A', -4)
    moved = "A landmark of its edges has moved: the mosque."
    expect next_notice() == "{gone("Gleaners")} Proposal 1 (1 of 1) {moved}"
    expect run_command("--print bay.map bay.json").stderr.lines()
      == ["reserve: {gone("Gleaners")}", "reserve: check Proposal 1 (1 of 1): {moved}"]
  })
}

test "a new group brings no notice, and nor does a changed catch" {
  on_the_practice_map(() => {
    hold_meeting("naf\r")
    correct_map("all year; 180", "all year; 200\ngroup: Crabbers\nfishes: w; traps; May; 10")
    expect next_notice() is none
  })
}

// This was saved when files recorded the map's gear and landmarks, but not its groups.
const file_without_groups = `{"proposals": [], "map": {"gear": ["nets"], "landmarks": []}}`

test "a file that doesn't record the groups opens as it did" {
  on_the_practice_map(() => {
    write_file("bay.json", each(file_without_groups, `{"proposals": []}`))
    write_file("bay.map", map_text().cut_text("group: Trap setters").0)
    expect next_notice() is none
  })
}

type GroupStep = removed(u8) | renamed(u8) | moved_last(u8) | added | restored | saved

// Each group is its name and its `fishes:` lines, as they are in the map's text.
fn after_step(take groups: List<Text>, step: GroupStep, original: [Text], tag: Int) -> List<Text> {
  match step {
    :removed(at) => _ = groups.remove(at % groups.size)
    :renamed(at) => groups[at % groups.size].insert(0, "New{tag} ")
    :moved_last(at) => groups.push(groups.remove(at % groups.size))
    :added => groups.insert(0, "Crew{tag}\nfishes: w; nets; May; 10\n")
    :restored => return original
    :saved => {}
  }

  groups
}

test "after any changes to the groups, just those of the last save that are gone are reported" (
  steps: [GroupStep; 5],
) {
  set_time_limit(120s)
  on_the_practice_map(() => {
    hold_meeting("naf\r")
    parts = map_text().split_text("group: ").map(part => "{part}")
    var groups: List<Text> = parts[1..], saved_with = map_file.parse(map_text()).groups
    for tag, step in steps {
      groups = after_step(groups, step, parts[1..], tag)
      write_file("bay.map", ([parts[0]] + groups).join("group: "))
      if step is :saved {
        hold_meeting("\rt \r")
        saved_with = map_file.parse(map_text()).groups
      }

      told = saved_with
        .filter(group => not map_text().contains("group: {group.name}\n"))
        .map(group => gone(group.name))
      expect next_notice() == if told.is_empty() { none } else { told.join(" ") }
      expect run_command("--print bay.map bay.json").stderr
        == told.map(line => "reserve: {line}\n").join("")
    }
  })
}

fn cut_off_the_spear_divers() {
  write_file("bay.map", map_text().cut_text("group: Spear divers").0)
}

const both_stranded = "Gleaners (Nov-Mar), Trap setters (Oct-Apr)"

test "the notice has the groups that are gone and then each proposal, and so does a print" {
  on_the_practice_map(() => {
    hold_meeting("naf\rppndg \r")
    cut_off_the_spear_divers()
    correct_map("spears, gleaning", "spears, gleaning, lamps")
    shift_landmark('A', -4)
    table = start_table()
    expect screen_of(table).lines()[..14].map(line => line.trim_end()) == [
      "NO GROUNDS LEFT: in Proposal 3, {both_stranded}",
      " Kelapa Bay · Proposal 1 (1 of 3)",
      "",
      " A group is no longer on the map: Spear divers.",
      "",
      " Check these proposals before you read them out.",
      "",
      " Proposal 1 (1 of 3)",
      "   A landmark of its edges has moved: the mosque.",
      "   It now covers a new kind of gear: lamps.",
      "",
      " Proposal 3 (3 of 3)",
      "   It now covers a new kind of gear: lamps.",
      "",
    ]

    expect quit(table) == 0
    expect run_command("--print bay.map bay.json").stderr.lines() == [
      "reserve: A group is no longer on the map: Spear divers.",
      "reserve: check Proposal 1 (1 of 3): A landmark of its edges has moved: the mosque.",
      "reserve: check Proposal 1 (1 of 3): It now covers a new kind of gear: lamps.",
      "reserve: check Proposal 3 (3 of 3): It now covers a new kind of gear: lamps.",
    ]
  })
}

test "if the notice names no proposal, its banner covers just the one in the title" {
  on_the_practice_map(() => {
    hold_meeting("naf\rpndg \r")
    cut_off_the_spear_divers()
    table = start_table()
    expect notice_on(table) == gone("Spear divers")
    expect text_on(table).starts_with("{screens.all_clear} Kelapa Bay · Proposal 1 (1 of 2)")

    press(table, "\r\x1b[C")
    expect text_on(table).starts_with("NO GROUNDS LEFT: {both_stranded} Kelapa Bay")
  })
}
