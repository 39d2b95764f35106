// What each key does in each mode, and the hints that say so.
import extra/term_ui as ui
import extra/tui { Key }
import ./app { App, Mode }
import ./chart { Chart }
import ./draft { Draft }

// Each hint is a key and what it does.
pub fn hints(mode: Mode) -> List<(Str, Str)> {
  match mode {
    :browsing => [
      ("n", "new closure"),
      ("e", "add edge"),
      ("g", "grounds"),
      ("s", "season"),
      ("u", "undo"),
      ("q", "quit"),
    ]
    :drawing(_) => [
      ("Two letters", "or"),
      ("arrows", "choose a line"),
      ("Space", "other side"),
      ("Enter", "fix"),
      ("Esc", "cancel"),
    ]
  }
}

// Keys that are held with Ctrl are left for the event loop, which interrupts, suspends and redraws.
pub fn listen(edit app: App) {
  ui.on_event(event => {
    match event {
      :key(:tab, :shift) if app.mode is :browsing => app.select_next_closure(-1)
      :key(key, :plain) => press(edit app, key)
      else => return false
    }

    true
  })
}

fn press(edit app: App, key: Key) {
  app.notice.clear()
  match edit app.mode {
    :browsing => while_browsing(edit app, key)
    :drawing(draft) => match key {
      :enter => app.fix_edge()
      :escape => app.mode = :browsing
      else => app.notice = while_drawing(edit draft, app.meeting.chart, key) else ""
    }
  }
}

fn while_browsing(edit app: App, key: Key) {
  match key {
    :char('n') => app.begin_closure()
    :char('e') => app.begin_edge()
    :char('m') => app.move_edge()
    :backspace | :delete => app.remove_edge()
    :char('x') => app.remove_closure()
    :tab => app.select_next_closure(1)
    :up => app.select_next_edge(-1)
    :down => app.select_next_edge(1)
    :char('g') => app.show_next_group()
    :char('s') => app.show_next_month()
    :char('u') => app.undo()
    :char('q') => ui.quit()
    else => {}
  }
}

// Returns a notice if the key is refused.
fn while_drawing(edit draft: Draft, chart: Chart, key: Key) -> Text? {
  match key {
    :left => draft.move_pointer(chart, -1, 0)
    :right => draft.move_pointer(chart, 1, 0)
    :up => draft.move_pointer(chart, 0, -1)
    :down => draft.move_pointer(chart, 0, 1)
    :char(' ') => draft.flip(chart)
    :char(letter) => if not draft.type_letter(chart, letter) {
      return "No landmark is marked {letter}."
    }
    else => {}
  }

  none
}
