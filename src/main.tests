// These tests run the real main on a fake terminal. Time is simulated, so waiting takes no time.
import sockets { FakeSignals }
import system { FakeDisk, FakeEnv, FakeLog, FakeStdin, FakeStdout }
import tasks
import unix { FakeTerminal }
import ./samples { cove_text }

fn disk_with_map() -> FakeDisk {
  var disk = FakeDisk.new()
  disk.files["cove.map"] = copy cove_text.bytes
  disk
}

with Env = FakeEnv { vars: Map(), arguments: ["cove.map", "cove.json"] },
  Fs, Disk = disk_with_map(),
  Log = FakeLog.new(),
  Signals = FakeSignals.new(),
  Stdin = FakeStdin { input: [], stays_open: true },
  Stdout, Console = FakeStdout.new(),
  Terminal = FakeTerminal.new()

test "q quits, and the terminal is put back" {
  // If the q were lost, the program would rightly keep running.
  run_as_written()
  Stdin.after(1s, "g")
  Stdin.after(2s, "q")
  expect main() == 0 and Terminal.mode is :normal
  expect Stdout.out.contains("Netters")
}

test "Ctrl-C isn't a success" {
  run_as_written()
  Stdin.after(1s, "\x03")
  expect main() == 130
}

test "the terminal is put back after SIGTERM" {
  run_as_written()  // If the signal were lost, the program would rightly keep running.
  Signals.after(1s, :term)
  _ = main()
  expect Terminal.mode is :normal and Signals.exit_signal == :term
}

test "it says so if there's no terminal" {
  Terminal.attached = false
  expect main() == 1 and Log.lines.any(line => line.contains("can't use the terminal"))
}

test "a mistake in the map is reported with its line" {
  run_as_written()
  Fs.files["cove.map"] = copy cove_text.replace("a; nets", "a; net").bytes
  expect main() == 1
  expect Log.lines.any(line => line.contains("line 17 of the map: `net` isn't on the `gear:` line"))
}

// Returns each saved proposal's name and its number of closures.
fn saved() -> List<(Text, Size)> {
  (_, found) = storage.open("cove.json", samples.cove())
  found.work.proposals.map(proposal => (proposal.name, proposal.closures.size))
}

test "proposals are saved however the program ends, and are there next time" {
  run_as_written()
  Stdin.after(1s, "nab\rrElders\r")
  match each(0..3) {
    0 => Stdin.after(1001ms, "q")
    1 => Stdin.after(1001ms, "\x03")
    else => Signals.after(1001ms, :term)
  }

  _ = main()
  expect saved() == [("Elders", 1)]

  Stdin.after(1s, "dnac\rq")
  expect main() == 0 and saved() == [("Elders", 1), ("Proposal 2", 2)]
}

test "proposals are saved if the keyboard goes away" {
  run_as_written()
  Stdin.stays_open = false
  Stdin.after(1s, "nab\r")
  expect main() == 130 and saved() == [("Proposal 1", 1)]
}

test "proposals are saved if the terminal can no longer be drawn on or put back" {
  run_as_written()
  Stdin.after(2s, "nab\rq")
  _ = tasks.all(
    () => { expect main() == 0 },
    () => {
      _ = tasks.sleep(1s)
      Terminal.attached = false
      Stdout.lost = true
    },
  )
  expect Stdout.flush returned :failed(_)
  expect saved() == [("Proposal 1", 1)]
}

test "only looking saves nothing" {
  run_as_written()
  Stdin.after(1s, "gsc")
  Stdin.after(2s, "q")
  expect main() == 0 and not Fs.files.has("cove.json")
}

test "proposals that can't be saved are printed at the end" {
  run_as_written()
  Fs.free_bytes = 0
  Stdin.after(1s, "nab\r")
  Stdin.after(2s, "q")
  expect main() == 1
  expect Stdout.out.contains("NOT SAVED") and Stdout.out.contains(`"from": "the mast"`)
}

test "a save that failed is tried again" {
  run_as_written()
  Fs.syncs_before_failure = each(0, 1)
  Stdin.after(1s, "nab\r")
  Stdin.after(2s, "nac\r")
  Stdin.after(5s, "q")
  _ = tasks.all(
    () => { expect main() == 0 },
    () => {
      _ = tasks.sleep(3s)
      Fs.syncs_before_failure = none
      _ = tasks.sleep(1s)
      expect saved() == [("Proposal 1", 2)]
    },
  )
}

test "a change that's undone after its save half failed doesn't stay in the file" {
  run_as_written()
  Fs.syncs_before_failure = 1  // The file is replaced, and then its folder can't be synced.
  Stdin.after(1s, "nab\r")
  Stdin.after(1300ms, "u")
  Stdin.after(3s, "q")
  _ = tasks.all(
    () => { expect main() == 0 },
    () => {
      _ = tasks.sleep(1250ms)
      expect saved() == [("Proposal 1", 1)]
      _ = tasks.sleep(1s)
      Fs.syncs_before_failure = none
    },
  )
  expect saved() == [("Proposal 1", 0)]
}

test "a file that doesn't hold proposals is left alone" {
  run_as_written()
  Fs.files["cove.json"] = copy "shopping list".bytes
  expect main() == 1 and Fs.files["cove.json"] == "shopping list"
}
