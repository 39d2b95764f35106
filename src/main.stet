// reserve [--print] MAP PROPOSALS
//
// A drawing table for no-fishing areas, for use at a village meeting.
import cli
import io
import screen_io { ScreenIo }
import system
import terminal
import extra/term_ui as ui
import ./app { App }
import ./chart { Chart }
import ./closure { Proposal }
import ./concerns { Concern }
import ./keyboard
import ./limit { Limit }
import ./map_file
import ./meeting { Meeting }
import ./proposals_file
import ./sheet
import ./storage { Storage }
import ./view

// Draws no-fishing areas on MAP, and keeps them in the file PROPOSALS.
data Options {
  print: Bool,  // write every proposal's words to standard output, and change nothing
  map: cli.File,
  proposals: cli.File,
}

Options is cli.Cli { map as "MAP", proposals as "PROPOSALS" }

type Failure { message: Text }

// What the meeting can change in the file.
data Work { proposals: List<Proposal>, limit: Limit? }

fn Work.of(meeting: Meeting) -> Work {
  Work { proposals: meeting.proposals(), limit: meeting.limit() }
}

// `saved` is none when the file can't be relied on, because a save has failed or has been lost.
type State { app: App, file: Storage, saved: Work? }

const save_interval = 200ms

// How often to look whether the file still holds what was saved.
const look_interval = 2s

// How long the program has to finish after a signal such as SIGTERM.
const time_to_stop = 5s

fn load_map(path: Path) -> Chart {
  text = io.read_text(path) catch e { fail Failure { message: "can't read the map: {e}" } }
  map_file.parse(text) catch e {
    place = if e.line is some(line) { "line {line} of the map" } else { "in the map" }
    fail Failure { message: "{place}: {e.message}" }
  }
}

fn load(options: Options) -> State {
  chart = load_map(options.map.path())
  (file, found) = storage.open(options.proposals.path(), chart, must_exist: options.print) catch e {
    fail Failure { message: "can't read the proposals: {e.message}" }
  }

  app = App.new(Meeting.new(chart, found.proposals, found.limit), found.at_last_save)
  State { saved: Work.of(app.meeting), app, file }
}

fn State.has_changes(self) -> Bool { @saved != Work.of(@app.meeting) }

fn State.save(edit self) {
  work = Work.of(@app.meeting)
  @saved = none
  @file.save(@app.meeting.chart, work.proposals, work.limit)
  @saved = work
}

// The meeting goes on after a save fails or is lost, and the save is tried again.
fn autosave(edit state: State) {
  if ui.every("look", look_interval) and state.file.has_lost_a_save() { state.saved = none }
  if state.has_changes() and ui.every("save", save_interval) {
    state.app.save_problem = none
    state.save() catch e { state.app.save_problem = e.reason }
  }
}

// Takes over the terminal, runs the view until it ends, and then puts the terminal back.
fn run_on_screen(edit state: State) -> ui.Ending {
  (ending, received) = terminal.full_screen(time_to_stop, screen => {
    options = ui.Options { uses_mouse: false }
    with ScreenIo = screen.io(), ScreenIo = keyboard.WithoutAltEscape {} {
      ui.run(edit state, options, (edit draft, edit provider) => with ui.View = edit provider {
        view.show(edit draft.app)
        autosave(edit draft)
      })
    }
  })

  // If a signal stopped the program, it exits by that signal once main has returned.
  if received is some(signal) { Signals.exit_with_signal(signal) }
  ending
}

// The file is looked at again here, since something may have happened to it after the last look.
fn save_or_print(edit state: State) {
  if not state.has_changes() and not state.file.has_lost_a_save() { return }
  state.save() catch e {
    meeting = state.app.meeting
    Console.print(proposals_file.encode(meeting.chart, meeting.proposals(), meeting.limit()))
    fail Failure { message: "can't save the proposals, so they're printed above: {e.reason}" }
  }
}

fn run(options: Options) -> ui.Ending {
  var state = load(options)
  ending = run_on_screen(edit state) catch e {
    save_or_print(edit state)
    fail Failure { message: "can't use the terminal: {e}" }
  }

  save_or_print(edit state)
  ending
}

// A corrected map mustn't change what's printed without her being told. This goes to standard
// error, since the sheet has only the words.
fn log_notice(groups_gone: [Text], meeting: Meeting, found: [Concern]) {
  for name in groups_gone {
    Log.line(system.unquoted_line("reserve: {concerns.gone_sentence(name)}"))
  }

  for concern in found {
    heading = concern.heading(meeting.entries())
    for reason in concern.reasons {
      Log.line(system.unquoted_line("reserve: check {heading}: {reason.sentence()}"))
    }
  }
}

fn print_sheet(options: Options) {
  claim if succeeds {
    any load(_) returned state { io.printed() == sheet.text(state.app.meeting).bytes }
  }

  // A refusal prints nothing.
  claim before io.write_stdout(_) { load returned _ }
  claim never uses Stdout except [io.write_stdout]

  app = load(options).app
  if app.mode is :showing_concerns(groups_gone, found) {
    log_notice(groups_gone, app.meeting, found)
  }

  io.write_stdout(sheet.text(app.meeting)) catch e {
    fail Failure { message: "can't print the sheet: {e}" }
  }
}

fn main() -> u8 {
  // With --print, no file is made or changed, and neither the terminal nor the keys are used.
  claim never uses files except [files.read, run]
  claim never uses Stdin except [run]
  claim never uses Terminal except [run]
  claim before run(_) {
    every cli.read<Options>(_, _, _, _, _) returned options { not options.print }
  }

  options = cli.read<Options>("reserve") catch e { return cli.report(e) }
  if options.print {
    print_sheet(options) catch e { return report(e) }
    return 0
  }

  ending = run(options) catch e { return report(e) }
  match ending {
    :quit => 0
    :interrupted => 130  // as a shell reports Ctrl-C
  }
}

fn report(failure: Failure) -> u8 {
  io.report(1, "reserve: {system.unquoted_line(failure.message)}")
}
