import sim
import system { FakeDisk }
import tasks
import ./samples { cove }

with Fs, Disk, FileInfo, FileControl = FakeDisk.new()

// Opens the file, waits until the other facilitator has too, and returns whether a save worked.
fn save_as(name: Str) -> Bool {
  var file = open("cove.json", cove()).0
  _ = tasks.sleep(1s)
  file.save([Proposal { name }]) catch _ { return false }
  true
}

test "of two programs that save at once, one is refused and the other's work is kept" {
  run_as_written()
  (ann, ben) = tasks.all(() => save_as("Ann"), () => save_as("Ben"))
  expect ann != ben
  expect open("cove.json", cove()).1 == [Proposal { name: if ann { "Ann" } else { "Ben" } }]
}

test "a power cut leaves the last save that worked, or a later one" {
  var file = open("cove.json", cove()).0, last_saved = 0
  file.save([Proposal { name: "0" }])
  simulate(() => {
    for version in 1..=3 {
      file.save([Proposal { name: "{version}" }]) catch _ { continue }
      last_saved = version
    }
  })

  Disk.restart(Sim.below(9))
  expect open("cove.json", cove()).1[0].name.to_int() is some(version) and version >= last_saved
}
