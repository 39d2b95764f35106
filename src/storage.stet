// Keeps the proposals file up to date, without ever overwriting somebody else's changes.
import io
import ./chart { Chart }
import ./proposals_file { Contents, Unreadable }
import ./survey
import ./work { Work }

pub type Storage {
  path: Path,
  // What the file may hold if nobody else has touched it. A save that failed may still have been
  // written, so there can be several.
  own_contents: List<List<u8>>,
  has_saved: Bool = false,
}

pub data NotSaved { reason: Text }

// A file that doesn't exist yet has no proposals, unless it has to exist.
pub fn open(take path: Path, chart: Chart, must_exist: Bool = false) -> (Storage, Contents) {
  contents = io.read(path) catch e {
    if must_exist or e.reason is not :missing { fail Unreadable { message: "{e}" } }
    nothing = Contents { work: Work { proposals: [], limit: none }, at_last_save: survey.of(chart) }
    return (Storage { path, own_contents: [] }, nothing)
  }

  found = proposals_file.decode(chart, contents)
  (Storage { path, own_contents: [contents] }, found)
}

pub fn Storage.save(edit self, chart: Chart, work: Work) {
  contents = proposals_file.encode(chart, work).into_bytes()
  @own_contents.push_unique(contents)
  io.update(@path, wait: 1s, found => {
    if found is some(existing) and not @own_contents.any(own => own == existing) {
      fail NotSaved { reason: "another program has changed the proposals file" }
    }

    contents
  }) catch io.Error(e) {
    fail NotSaved { reason: "{e}" }
  }

  @own_contents = [contents]
  @has_saved = true
}

// Whether the file has been changed, removed or made unreadable since this program saved it.
pub fn Storage.has_lost_a_save(self) -> Bool {
  if not @has_saved { return false }
  contents = io.read(@path) catch _ { return true }
  not @own_contents.has(contents)
}
