// reserve [--print] MAP PROPOSALS
//
// A drawing table for no-fishing areas, for use at a village meeting.
import cli
import io
import screen_io { ScreenIo }
import system
import terminal
import extra/term_ui as ui
import ./app { App }
import ./chart { Chart }
import ./keyboard
import ./map_file
import ./meeting { Meeting }
import ./notice { Notice, Paragraph }
import ./proposals_file
import ./sheet
import ./storage { Storage }
import ./survey { Survey }
import ./view
import ./work { Work }

// Draws no-fishing areas on MAP, and keeps them in the file PROPOSALS.
data Options {
  print: Bool,  // write every proposal's words to standard output, and change nothing
  map: cli.File,
  proposals: cli.File,
}

Options is cli.Cli { map as "MAP", proposals as "PROPOSALS" }

type Failure { message: Text }

// What the two files hold, for a meeting or for a print.
data Loaded { meeting: Meeting, at_last_save: Survey, file: Storage }

// `saved` is none when the file can't be relied on, because a save has failed or has been lost.
type State { app: App, file: Storage, saved: Work? }

const save_interval = 200ms

// How often to look whether the file still holds what was saved.
const look_interval = 2s

// How long the program has to finish after a signal such as SIGTERM.
const time_to_stop = 5s

fn load_map(path: Path) -> Chart {
  text = io.read_text(path) catch e { fail Failure { message: "can't read the map: {e}" } }
  map_file.parse(text) catch e {
    place = if e.line is some(line) { "line {line} of the map" } else { "in the map" }
    fail Failure { message: "{place}: {e.message}" }
  }
}

fn load(options: Options) -> Loaded {
  chart = load_map(options.map.path())
  (file, found) = storage.open(options.proposals.path(), chart, must_exist: options.print) catch e {
    fail Failure { message: "can't read the proposals: {e.message}" }
  }

  Loaded { meeting: Meeting.new(chart, found.work), at_last_save: found.at_last_save, file }
}

fn State.new(take loaded: Loaded) -> State {
  Loaded { meeting, at_last_save, file } = take loaded
  State { saved: meeting.work(), app: App.new(meeting, at_last_save), file }
}

fn State.has_changes(self) -> Bool { @saved != @app.meeting.work() }

fn State.save(edit self) {
  work = @app.meeting.work()
  @saved = none
  @file.save(@app.meeting.chart, work)
  @saved = work
}

// The meeting goes on after a save fails or is lost, and the save is tried again.
fn autosave(edit state: State) {
  if ui.every("look", look_interval) and state.file.has_lost_a_save() { state.saved = none }
  if state.has_changes() and ui.every("save", save_interval) {
    state.app.save_problem = none
    state.save() catch e { state.app.save_problem = e.reason }
  }
}

// Takes over the terminal, runs the view until it ends, and then puts the terminal back.
fn run_on_screen(edit state: State) -> ui.Ending {
  (ending, received) = terminal.full_screen(time_to_stop, screen => {
    options = ui.Options { uses_mouse: false }
    with ScreenIo = screen.io(), ScreenIo = keyboard.WithoutAltEscape {} {
      ui.run(edit state, options, (edit draft, edit provider) => with ui.View = edit provider {
        view.show(edit draft.app)
        autosave(edit draft)
      })
    }
  })

  // If a signal stopped the program, it exits by that signal once main has returned.
  if received is some(signal) { Signals.exit_with_signal(signal) }
  ending
}

// The file is looked at again here, since something may have happened to it after the last look.
fn save_or_print(edit state: State) {
  if not state.has_changes() and not state.file.has_lost_a_save() { return }
  state.save() catch e {
    meeting = state.app.meeting
    Console.print(proposals_file.encode(meeting.chart, meeting.work()))
    fail Failure { message: "can't save the proposals, so they're printed above: {e.reason}" }
  }
}

fn run(options: Options) -> ui.Ending {
  var state = State.new(load(options))
  ending = run_on_screen(edit state) catch e {
    save_or_print(edit state)
    fail Failure { message: "can't use the terminal: {e}" }
  }

  save_or_print(edit state)
  ending
}

// A corrected map mustn't change what's printed without her being told. This goes to standard
// error, since the sheet has only the words.
fn log_notice(paragraphs: [Paragraph]) {
  for paragraph in paragraphs {
    lines = match paragraph {
      :groups_gone(sentences) => sentences
      :advice(_) => continue  // Each of a proposal's lines says "check" for itself.
      :proposal(heading, sentences) => sentences.map(sentence => "check {heading}: {sentence}")
    }

    for line in lines { Log.line(system.unquoted_line("reserve: {line}")) }
  }
}

fn print_sheet(options: Options) {
  claim if succeeds {
    any load(_) returned loaded { io.printed() == sheet.text(loaded.meeting).bytes }
  }

  // A refusal prints nothing.
  claim before io.write_stdout(_) { load returned _ }
  claim never uses Stdout except [io.write_stdout]

  loaded = load(options)
  log_notice(Notice.new(loaded.meeting, loaded.at_last_save).paragraphs(loaded.meeting))
  io.write_stdout(sheet.text(loaded.meeting)) catch e {
    fail Failure { message: "can't print the sheet: {e}" }
  }
}

fn main() -> u8 {
  // With --print, no file is made or changed, and neither the terminal nor the keys are used.
  claim never uses files except [files.read, run]
  claim never uses Stdin except [run]
  claim never uses Terminal except [run]
  claim before run(_) {
    every cli.read<Options>(_, _, _, _, _) returned options { not options.print }
  }

  options = cli.read<Options>("reserve") catch e { return cli.report(e) }
  if options.print {
    print_sheet(options) catch e { return report(e) }
    return 0
  }

  ending = run(options) catch e { return report(e) }
  match ending {
    :quit => 0
    :interrupted => 130  // as a shell reports Ctrl-C
  }
}

fn report(failure: Failure) -> u8 {
  io.report(1, "reserve: {system.unquoted_line(failure.message)}")
}
