// These tests run main as a process, on a simulated machine whose disk and power can fail.
import server/scenarios {
  HostProcess, main_host, power_loss, read_file, set_disk_fault, wait, write_file,
}
import ./limit { Limit }
import ./machine { press, quit, screen_of }
import ./main
import ./proposals_file
import ./samples { cove_text, with_no_limit }
import ./screens

with scenarios

fn on_a_machine(scene: fn()) {
  scenarios.run(main.main, autostart: false, files: [("cove.map", cove_text)], scene)
}

fn start_table() -> HostProcess { machine.start_on("cove.map cove.json", "Cove") }

// Returns each proposal's name and its number of closures.
fn outline(contents: Str) -> List<(Text, Size)> {
  proposals_file.decode(samples.cove(), contents).work.proposals
    .map(proposal => (proposal.name, proposal.closures.size))
}

fn another_programs_file() -> Text { proposals_file.encode(samples.cove(), with_no_limit([])) }

fn on_disk() -> List<(Text, Size)> { outline(read_file("cove.json") else return []) }

fn printed_by(table: HostProcess) -> List<(Text, Size)> {
  output = table.stdout()
  outline(output[output.find_bytes("\{") else return []..=output.find_last('}') else return []])
}

test "a change to any proposal outlasts a power cut half a second later" {
  on_a_machine(() => {
    table = start_table()
    press(table, "nab\rd")
    press(table, "\x1b[Dnac\r")
    power_loss()
    expect on_disk() == [("Proposal 1", 2), ("Proposal 2", 1)]
  })
}

test "NOT SAVED stays for as long as the disk fails, and no longer" {
  on_a_machine(() => {
    table = start_table()
    press(table, "nab\r")
    set_disk_fault(each(:full, :error))
    press(table, "d")
    press(table, "c")
    expect screen_of(table).contains("NOT SAVED")

    set_disk_fault(:ok)
    wait(500ms)
    expect not screen_of(table).contains("NOT SAVED")
    expect on_disk() == [("Proposal 1", 1), ("Proposal 2", 1)] and quit(table) == 0
  })
}

test "of two tables on one file, the second is told, and prints all of its proposals" {
  on_a_machine(() => {
    (ann, ben) = (start_table(), start_table())
    press(ann, "rAnn\r")
    press(ben, "rBen\rnab\rd")
    expect screen_of(ben).contains("NOT SAVED: another program has changed the proposals file")
    expect quit(ben) == 1 and printed_by(ben) == [("Ben", 1), ("Proposal 2", 1)]
    expect quit(ann) == 0 and on_disk() == [("Ann", 0)]
  })
}

test "proposals that were saved aren't lost unnoticed if their file is replaced afterward" {
  on_a_machine(() => {
    table = start_table()
    press(table, "nab\r")
    theirs = another_programs_file()
    write_file("cove.json", theirs)
    expect quit(table) == 1 and printed_by(table) == [("Proposal 1", 1)]
    expect read_file("cove.json") == theirs
  })
}

test "proposals whose file has been removed are saved again at the end" {
  on_a_machine(() => {
    table = start_table()
    press(table, "nab\r")
    main_host().edit_disk((edit disk) => _ = disk.files.swap_remove("cove.json"))
    expect on_disk() == []
    expect quit(table) == 0 and on_disk() == [("Proposal 1", 1)]
  })
}

test "a table that only looked doesn't mind another's changes" {
  on_a_machine(() => {
    press(start_table(), "nab\r")
    (ann, ben) = (start_table(), start_table())
    press(ann, "rAnn\r")
    press(ben, "gw")
    expect quit(ben) == 0 and on_disk() == [("Ann", 1)]
  })
}

test "a disk that fills after the last save is no trouble" {
  on_a_machine(() => {
    table = start_table()
    press(table, "nab\r")
    set_disk_fault(:full, optional: true)  // Nothing should be written, so nothing meets it.
    expect quit(table) == 0 and on_disk() == [("Proposal 1", 1)]
  })
}

test "a hangup after the last save doesn't look like a lost file" {
  on_a_machine(() => {
    table = start_table()
    press(table, "nab\r")
    table.signal(each(:hup, :term))
    expect table.wait_for_exit(5s) is not none and printed_by(table) == []
    expect on_disk() == [("Proposal 1", 1)]
  })
}

test "proposals whose file has been removed outlast a power cut a few seconds later" {
  on_a_machine(() => {
    press(start_table(), "nab\r")
    main_host().edit_disk((edit disk) => _ = disk.files.swap_remove("cove.json"))
    wait(3s)
    power_loss()
    expect on_disk() == [("Proposal 1", 1)]
  })
}

test "a file that's been replaced is told of while there's still a screen to tell it on" {
  on_a_machine(() => {
    table = start_table()
    press(table, "nab\r")
    write_file("cove.json", another_programs_file())
    wait(3s)
    expect screen_of(table).contains("NOT SAVED: another program has changed the proposals file")
  })
}

type Mishap = change | file_removed | file_replaced | file_emptied | disk_full | disk_mended

test "after any mishaps, the proposals are soon in the file, or else the screen says NOT SAVED" (
  mishaps: [Mishap; 6],
) {
  set_time_limit(120s)
  on_a_machine(() => {
    table = start_table()
    press(table, "nab\r")
    var closures = 1, is_full = false
    var theirs: Text? = none
    for mishap in mishaps {
      match mishap {
        :change => {
          press(table, "nac\r")
          closures += 1
        }
        :file_removed => {
          main_host().edit_disk((edit disk) => _ = disk.files.swap_remove("cove.json"))
          theirs = none
        }
        :file_replaced | :file_emptied => {
          contents = if mishap == :file_replaced { another_programs_file() } else { "" }

          main_host().edit_disk((edit disk) => disk.files["cove.json"] = copy contents.bytes)
          theirs = contents
        }
        :disk_full | :disk_mended => {
          is_full = mishap == :disk_full
          set_disk_fault(if is_full { :full } else { :ok }, optional: true)
        }
      }

      wait(3s)
      is_told = screen_of(table).contains("NOT SAVED")
      if theirs is not none {
        expect is_told and read_file("cove.json") == theirs
      } else {
        expect if is_told { is_full } else { on_disk() == [("Proposal 1", closures)] }
      }
    }
  })
}

test "Esc takes ticks back off the screen and out of the file, and leaves none to undo" {
  machine.on_the_practice_map(() => {
    table = machine.start_table()
    press(table, "naf\r")
    saved = read_file("bay.json")
    press(table, "t \x1b[C ")
    expect screen_of(table).contains("Mar-Dec; all gear") and read_file("bay.json") != saved

    press(table, "\x1b")
    expect screen_of(table).contains("Closure 1 of 1: all year; all gear")
    expect screens.bars_after(screen_of(table), "Gleaners")[0].percent == "70%"
    expect read_file("bay.json") == saved

    press(table, "u")
    expect screen_of(table).contains("There are no closures yet.")
  })
}

fn limit_in(contents: Str) -> Limit? { proposals_file.decode(samples.cove(), contents).work.limit }

test "setting, removing or undoing the limit outlasts a power cut half a second later" {
  (keys, expected) =
    each(("l7\r", some(7)), ("l\r", none), ("u", none), ("l\rl0\r\x1b u", some(50)))
  on_a_machine(() => {
    table = start_table()
    press(table, "l50\r")
    for burst in keys.split(' ') { press(table, burst) }
    power_loss()
    expect read_file("cove.json") is some(contents) and limit_in(contents) == expected
  })
}

test "a limit is kept through a later meeting that only changes the proposals" {
  on_a_machine(() => {
    for keys in ["l50\r", "nab\r"] {
      table = start_table()
      table.type_text(keys)
      expect quit(table) == 0
    }

    expect read_file("cove.json") is some(contents) and limit_in(contents) == 50
  })
}

test "a limit that can't be saved is told of, and printed at the end" {
  on_a_machine(() => {
    table = start_table()
    set_disk_fault(each(:full, :error))
    press(table, "l50\r")
    expect screen_of(table).contains("NOT SAVED")
    expect quit(table) == 1 and table.stdout().contains(`"limit": 50`)
  })
}

test "of two tables that set a limit in one file, the second is told, and the first's is kept" {
  on_a_machine(() => {
    (ann, ben) = (start_table(), start_table())
    press(ann, "l50\r")
    press(ben, "l60\r")
    expect screen_of(ben).contains("NOT SAVED: another program has changed the proposals file")
    expect quit(ben) == 1 and ben.stdout().contains(`"limit": 60`)
    expect quit(ann) == 0 and read_file("cove.json") is some(contents) and limit_in(contents) == 50
  })
}

test "with no closure yet, its keys change nothing and save nothing, except that e begins one" {
  machine.on_the_practice_map(() => {
    table = machine.start_table()
    at_first = screen_of(table)
    for key in ["m", "t", "x", "\x7f", "\t"] {
      press(table, key)
      expect screen_of(table) == at_first and read_file("bay.json") is none
    }
  })

  expect screens.bay_screen("mtx\x7f\teaf\r") == screens.bay_screen("naf\r")
}
