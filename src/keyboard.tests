// Keys that are held with Alt, which a terminal sends as Esc and the key together. These tests run
// the whole program, since it's main that chooses how the terminal's bytes are read.
import server/scenarios { HostProcess, read_file, run_command, wait, write_file }
import ./machine { on_the_practice_map, press, quit, screen_of, start_table }
import ./samples { practice_map }

with scenarios

// Runs the scene once a closure of two edges has been drawn and saved.
fn with_two_edges(scene: fn(HostProcess)) {
  on_the_practice_map(() => {
    table = start_table()
    press(table, "ndf\reag\r")
    scene(table)
  })
}

fn alt(key: Str) -> Text { "\x1b{key}" }

test "Alt-Backspace in a name or a limit leaves the prompt open, and the closure as it was" {
  (typed, prompt) = each(("rWest bya", "New name: West"), ("l55", "Limit on a month's loss"))
  with_two_edges(table => {
    press(table, typed)
    press(table, alt("\x7f"))
    expect screen_of(table).contains(prompt)

    press(table, "\x1b")
    expect quit(table) == 0
    sheet = run_command("--print bay.map bay.json").stdout
    expect sheet.count("of the sight line through") == 2 and not sheet.contains("limit")
    expect sheet.contains("Gleaners would give up 24% of their catch, or about 711 kg a year.")
  })
}

test "Alt with the map's keys does nothing on the map, in the ticks or in the words" {
  with_two_edges(table => {
    saved = read_file("bay.json")
    for start in ["", "t", "w"] {
      press(table, start)
      for key in ["\x7f", "x", "d", "u", "q"] { press(table, alt(key)) }
      press(table, "\r")
      expect table.exit_code() is none and read_file("bay.json") == saved
    }

    for shown in ["Proposal 1 (1 of 1)", "Closure 1 of 1: all year; all gear", "> 2/2"] {
      expect screen_of(table).contains(shown)
    }
  })
}

test "Esc, and another key a quarter of a second later, are two keys" {
  with_two_edges(table => {
    table.type_text("r\x1b")
    wait(250ms)
    press(table, "\x7f")
    expect screen_of(table).contains("> 1/1") and not screen_of(table).contains("New name")
  })
}

test "Esc with Alt, or with more keys behind it, doesn't take back ticks" {
  with_two_edges(table => {
    press(table, "t ")
    press(table, alt("\x1b").repeat(each(1, 2)) + each("", "\x1b", "x", alt("x"), alt("\x1b[C")))
    expect screen_of(table).contains("Closure 1 of 1: Feb-Dec; all gear")
  })
}

// Every key of ASCII, which includes Esc, Enter and those held with Ctrl, and the keys that are
// sent as sequences. Terminals have two ways to add Alt to those.
fn every_key_with_alt() -> List<Text> {
  arrows = ["A", "B", "C", "D", "H", "F"]
  paging = ["2", "3", "5", "6"]
  List.filled_by(128, code => alt("{Char(u8(code))}"))
    + ["é", "\x1b[Z", "\x1bOM"].map(key => alt(key))[..]
    + arrows.flat_map(letter => [alt("\x1b[{letter}"), "\x1b[1;3{letter}"])
    + paging.flat_map(number => [alt("\x1b[{number}~"), "\x1b[{number};3~"])
}

fn without_the_typing(screen: Str) -> List<Text> {
  screen.lines().map(line => {
    if line.starts_with("New name:") or line.starts_with("Limit on a") {
      line.cut(':').0
    } else {
      line
    }
  })
}

fn expect_alt_to_do_nothing(table: HostProcess) {
  saved = read_file("bay.json")
  screen = without_the_typing(screen_of(table))
  for key in every_key_with_alt() {
    press(table, key)
    expect (key, without_the_typing(screen_of(table))) == (key, screen)
    expect table.exit_code() is none and read_file("bay.json") == saved
  }
}

test "on every screen, a key that's held with Alt changes nothing but what's being typed" {
  set_time_limit(120s)
  start = each("", "u", "na", "m ", "t ", "rWest bay", "l55", "l0\r", "c", "w", "h", "?")
  with_two_edges(table => {
    press(table, "l20\rdnaf\rl30\r{start}")
    expect_alt_to_do_nothing(table)
  })
}

test "no key that's held with Alt leaves the opening notice" {
  set_time_limit(120s)
  with_two_edges(table => {
    expect quit(table) == 0
    write_file("bay.map", practice_map.replace("gear: nets", "gear: lamps, nets"))
    later = machine.start_on("bay.map bay.json", "a new kind of gear")
    expect_alt_to_do_nothing(later)
  })
}
