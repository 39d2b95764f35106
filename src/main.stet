// reserve MAP
//
// A drawing table for no-fishing areas, for use at a village meeting.
import cli
import io
import screen_io { ScreenIo }
import system
import terminal
import extra/term_ui as ui
import ./app { App }
import ./chart { Chart }
import ./map_file
import ./meeting { Meeting }
import ./view

// Draws no-fishing areas on MAP.
data Options { map: cli.File }

Options is cli.Cli { map as "MAP" }

type Failure { message: Text }

// How long the program has to finish after a signal such as SIGTERM.
const time_to_stop = 5s

fn load_map(path: Path) -> Chart {
  text = io.read_text(path) catch e { fail Failure { message: "can't read the map: {e}" } }
  map_file.parse(text) catch e {
    place = if e.line is some(line) { "line {line} of the map" } else { "in the map" }
    fail Failure { message: "{place}: {e.message}" }
  }
}

// Takes over the terminal, runs the view until it ends, and then puts the terminal back.
fn run_on_screen(edit app: App) -> ui.Ending {
  (ending, received) = terminal.full_screen(time_to_stop, screen => with ScreenIo = screen.io() {
    // Without Alt, a key that's pressed just after Esc isn't swallowed.
    options = ui.Options { uses_mouse: false, uses_alt: false }
    ui.run(edit app, options, (edit draft, edit provider) => with ui.View = edit provider {
      view.show(edit draft)
    })
  })

  // If a signal stopped the program, it exits by that signal once main has returned.
  if received is some(signal) { Signals.exit_with_signal(signal) }
  ending
}

fn run(options: Options) -> ui.Ending {
  var app = App { meeting: Meeting.new(load_map(options.map.path()), []) }
  run_on_screen(edit app) catch e { fail Failure { message: "can't use the terminal: {e}" } }
}

fn main() -> u8 {
  options = cli.read<Options>("reserve") catch e { return cli.report(e) }
  ending = run(options) catch e {
    return io.report(1, "reserve: {system.unquoted_line(e.message)}")
  }

  match ending {
    :quit => 0
    :interrupted => 130  // as a shell reports Ctrl-C
  }
}
