// Keys that are held with Alt, which a terminal sends as Esc and the key together. These tests run
// the whole program, since it's main that chooses how the terminal's bytes are read.
import server/scenarios { HostProcess, read_file, run_command, wait }
import ./machine { press, quit, screen_of }
import ./main
import ./samples { practice_map }

with scenarios

// Runs the scene once a closure of two edges has been drawn and saved.
fn with_two_edges(scene: fn(HostProcess)) {
  scenarios.run(main.main, autostart: false, files: [("bay.map", practice_map)], () => {
    table = machine.start_on("bay.map bay.json", "Kelapa Bay")
    press(table, "ndf\reag\r")
    scene(table)
  })
}

fn alt(key: Str) -> Text { "\x1b{key}" }

test "Alt-Backspace in a name or a limit leaves the prompt open, and the closure as it was" {
  (typed, prompt) = each(("rWest bya", "New name: West"), ("l55", "Limit on a month's loss"))
  with_two_edges(table => {
    press(table, typed)
    press(table, alt("\x7f"))
    expect screen_of(table).contains(prompt)

    press(table, "\x1b")
    expect quit(table) == 0
    sheet = run_command("--print bay.map bay.json").stdout
    expect sheet.count("of the sight line through") == 2 and not sheet.contains("limit")
    expect sheet.contains("Gleaners would give up 24% of their catch, or about 711 kg a year.")
  })
}

test "Alt with the map's keys does nothing on the map, in the ticks or in the words" {
  with_two_edges(table => {
    saved = read_file("bay.json")
    for start in ["", "t", "w"] {
      press(table, start)
      for key in ["\x7f", "x", "d", "u", "q"] { press(table, alt(key)) }
      press(table, "\r")
      expect table.exit_code() is none and read_file("bay.json") == saved
    }

    for shown in ["Proposal 1 (1 of 1)", "Closure 1 of 1: all year; all gear", "> 2/2"] {
      expect screen_of(table).contains(shown)
    }
  })
}

test "Esc, and another key a quarter of a second later, are two keys" {
  with_two_edges(table => {
    table.type_text("r\x1b")
    wait(250ms)
    press(table, "\x7f")
    expect screen_of(table).contains("> 1/1") and not screen_of(table).contains("New name")
  })
}
