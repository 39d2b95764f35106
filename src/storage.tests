import sim
import system { FakeDisk }
import tasks
import ./closure { Proposal }
import ./samples { cove, with_no_limit }

with Fs, Disk, FileInfo, FileControl = FakeDisk.new()

// Opens the file, waits until the other facilitator has too, and returns whether a save worked.
fn save_as(name: Str) -> Bool {
  var file = open("cove.json", cove()).0
  _ = tasks.sleep(1s)
  file.save(cove(), with_no_limit([Proposal { name }])) catch _ { return false }
  true
}

test "of two programs that save at once, one is refused and the other's work is kept" {
  run_as_written()
  (ann, ben) = tasks.all(() => save_as("Ann"), () => save_as("Ben"))
  expect ann != ben
  expect open("cove.json", cove()).1.work.proposals
    == [Proposal { name: if ann { "Ann" } else { "Ben" } }]
}

test "a file that can't be read isn't taken for one with no proposals" {
  Fs.files["cove.json"] =
    proposals_file.encode(cove(), with_no_limit([Proposal { name: "Ann" }])).into_bytes()
  Fs.denied = ["cove.json"]
  expect open("cove.json", cove()) fails Unreadable { .. }
}

test "an older copy that somebody has put back isn't overwritten" {
  run_as_written()
  var file = open("cove.json", cove()).0
  file.save(cove(), with_no_limit([Proposal { name: "First" }]))
  backup = copy Fs.files["cove.json"]
  file.save(cove(), with_no_limit([Proposal { name: "Second" }]))
  Fs.files["cove.json"] = backup
  expect file.save(cove(), with_no_limit([Proposal { name: "Third" }])) fails NotSaved { .. }
  expect Fs.files["cove.json"] == backup
}

test "a power cut leaves the last save that worked, or a later one" {
  var file = open("cove.json", cove()).0, last_saved = 0
  file.save(cove(), with_no_limit([Proposal { name: "0" }]))
  simulate(() => {
    for version in 1..=3 {
      file.save(cove(), with_no_limit([Proposal { name: "{version}" }])) catch _ { continue }
      last_saved = version
    }
  })

  Disk.restart(Sim.below(9))
  expect open("cove.json", cove()).1.work.proposals[0].name.to_int() is some(version)
    and version >= last_saved
}
