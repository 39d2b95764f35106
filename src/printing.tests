// These tests hold a meeting over the practice map, and then run main with --print.
import server/scenarios {
  CommandResult, read_file, remove_file, run_command, start_command, write_file,
}
import ./machine { hold_meeting, on_the_practice_map, press, quit, start_table }

with scenarios

const print_command = "--print bay.map bay.json"

// This is the sheet after `n a f Enter`.
const first_sheet = """
  Kelapa Bay

  Proposal 1 has 1 closure.

  Closure 1 is all the water that lies
    west of the sight line through the mosque and the white cliff.
  It runs out to the edge of the map.
  It is closed to all gear all year.

  0% of the reef is under a closure, and 0% is closed all year to all gear.
  46% of the seagrass is under a closure, and 46% is closed all year to all gear.
  Gleaners would give up 70% of their catch, or about 2,091 kg a year.
  Trap setters would give up 45% of their catch, or about 1,866 kg a year.
  Net crews would give up nothing.
  Hand liners would give up nothing.
  Spear divers would give up nothing.
  Gleaners would give up the most.

  At worst, Gleaners would give up 97% of a month's catch, from the start of November to the end of March.
  At worst, Trap setters would give up 60% of a month's catch, from the start of October to the end of April.

  """

fn printed() -> Text {
  result = run_command(print_command)
  expect result.exit_code == 0 and result.stderr == ""
  result.stdout
}

test "the sheet goes into a pipe, with no keys and no terminal" {
  on_the_practice_map(() => {
    hold_meeting("naf\r")
    expect printed() == first_sheet
  })
}

const readme: Str = embed "../README.md"

test "README.md's example shows that sheet" {
  shown = readme.lines().map(line => line.trim_prefix("    ")).join("\n")
  expect shown.contains("You should see this:\n\n{first_sheet}\n## ")
}

test "each proposal follows under the one title, with who's stranded and who's over the limit" {
  on_the_practice_map(() => {
    hold_meeting("naf\rpndg \rl60\rrWest bay\r")
    sheet = printed()
    over = "would be over the limit of 60% from the start of"
    rest = sheet.strip_prefix(
      "{first_sheet}\nGleaners {over} November to the end of March.\n\nWest bay has 1 closure.\n"
    ) else panic("{sheet}")

    stranded = "would have nowhere to fish from the start of"
    expect rest.lines().has("Gleaners {stranded} November to the end of March.")
    expect rest.lines().has("Trap setters {stranded} October to the end of April.")
    expect rest.ends_with("\nHand liners {over} December to the end of March.\n")
    expect sheet.count("Kelapa Bay") == 1
  })
}

test "a narrow terminal gets the same text as a pipe" {
  on_the_practice_map(() => {
    hold_meeting("ndf\reag\r")
    printer = start_command(print_command, has_terminal: true)
    printer.resize(40, 24)
    expect printer.wait_for_exit(5s) == 0

    shown = printer.terminal_output().replace("\r\n", "\n")
    expect shown == printed() and not shown.contains("\x1b")
    expect shown.contains(
      "\n  north-west of the sight line through the radio mast and the white cliff, and"
        + "\n  north-east of the sight line through the channel beacon and the mosque.\n"
    )
  })
}

test "a proposal with no closures is printed, with the limit" {
  on_the_practice_map(() => {
    hold_meeting("l50\r")
    sheet = printed()
    expect sheet.lines()[2] == "Proposal 1 has 0 closures."
    expect sheet.lines().last_items(3)
      == ["Nobody gives up any catch.", "", "Nobody would be over the limit of 50% in any month."]
  })
}

test "a file that lists no proposals prints as it opens" {
  on_the_practice_map(() => {
    write_file("bay.json", `{"proposals": []}`)
    expect printed().starts_with("Kelapa Bay\n\nProposal 1 has 0 closures.\n")
  })
}

test "a proposals file that doesn't exist is refused, and isn't made" {
  on_the_practice_map(() => {
    expect run_command(print_command) == CommandResult {
      exit_code: 1,
      stderr: "reserve: can't read the proposals: \"bay.json\": no such file or folder\n",
    }

    expect read_file("bay.json") is none
  })
}

test "whatever stops the program from starting stops it from printing, in the same words" {
  on_the_practice_map(() => {
    hold_meeting("naf\rl50\r")
    saved = read_file("bay.json") else panic("nothing was saved")
    match each(0..5) {
      0 => write_file("bay.json", "\{")
      1 => write_file("bay.json", saved.replace("the mosque", "the old mosque"))
      2 => write_file("bay.json", saved.replace(`"limit": 50`, `"limit": 100`))
      3 => write_file("bay.map", "title: Kelapa Bay")
      else => remove_file("bay.map")
    }

    before = read_file("bay.json")
    refusal = run_command(print_command)
    expect refusal.exit_code == 1 and refusal.stdout == "" and read_file("bay.json") == before
    expect refusal == run_command("bay.map bay.json") and not refusal.stderr.contains("terminal")
  })
}

test "printing doesn't disturb a meeting that's still open" {
  on_the_practice_map(() => {
    table = start_table()
    press(table, "naf\r")
    saved = read_file("bay.json")
    expect printed() == first_sheet and read_file("bay.json") == saved

    press(table, "l50\r")
    expect quit(table) == 0 and not table.terminal_output().contains("NOT SAVED")
    expect printed().contains("over the limit of 50%")
  })
}

test "a sheet that's printed during a save is from just before it or just after" {
  on_the_practice_map(() => {
    table = start_table()
    press(table, "naf\r")
    table.type_text("l50\r")
    printers = List.filled_by(5, _ => start_command(print_command))
    expect quit(table) == 0

    with_limit = printed()
    for printer in printers {
      expect printer.wait_for_exit(5s) == 0 and [first_sheet, with_limit].has(printer.stdout())
    }
  })
}

test "a sheet that can't be written isn't a success" {
  on_the_practice_map(() => {
    hold_meeting("naf\r")
    printer = start_command(print_command)
    printer.close_output()
    expect printer.wait_for_exit(5s) == 1 and printer.stderr().contains("can't print the sheet")
  })
}

test "the usage text shows the option" {
  on_the_practice_map(() => { expect run_command("--help").stdout.contains("--print") })
}
