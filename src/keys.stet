// What each key does in each mode, and the hints that say so.
import extra/term_ui as ui
import extra/tui { Key }
import ./app { App, Mode }
import ./chart { Chart }
import ./draft { Draft }
import ./terms { Cursor }

// Each hint is a key and what it does.
pub fn hints(mode: Mode) -> List<(Str, Str)> {
  match mode {
    :showing_notice(_) => [("↑↓", "scroll"), ("Enter", "go on to the map"), ("q", "quit")]
    :browsing => [
      ("n", "new closure"),
      ("e", "add edge"),
      ("t", "months and gear"),
      ("p", "new proposal"),
      ("c", "compare"),
      ("w", "words"),
      ("h", "hardest months"),
      ("l", "limit"),
      ("g", "grounds"),
      ("s", "season"),
      ("u", "undo"),
      ("?", "all keys"),
      ("q", "quit"),
    ]
    :drawing(_) => [
      ("Two letters", "or"),
      ("arrows", "choose a line"),
      ("Space", "other side"),
      ("Enter", "fix"),
      ("Esc", "cancel"),
    ]
    :setting_terms(_, _) => [
      ("Arrows", "move"),
      ("Space", "tick"),
      ("a", "all or none"),
      ("Enter", "done"),
      ("Esc", "cancel"),
    ]
    :renaming(_) => [("Enter", "rename"), ("Esc", "cancel")]
    :setting_limit(_) => [("Enter", "set it, or remove it if this is empty"), ("Esc", "cancel")]
    :showing_help => [("↑↓", "scroll"), ("Enter", "back to the map")]
    :comparing | :reading_aloud => [
      ("←→", "choose a proposal"),
      ("↑↓", "scroll"),
      ("h", "hardest months"),
      ("Enter", "back to the map"),
    ]
    :showing_months => [("←→", "choose a proposal"), ("↑↓", "scroll"), ("Enter", "back to the map")]
  }
}

// Keys that are held with Ctrl are left for the event loop, which interrupts, suspends and redraws.
pub fn listen(edit app: App) {
  ui.on_event(event => {
    match event {
      :key(:tab, :shift) if app.mode is :browsing => app.select_next_closure(-1)
      :key(key, :plain) => press(edit app, key)
      else => return false
    }

    true
  })
}

fn press(edit app: App, key: Key) {
  app.message.clear()
  match edit app.mode {
    :showing_notice(_) => match key {
      :enter | :escape => app.mode = :browsing
      :char('q') => ui.quit()
      else => {}
    }
    :browsing => while_browsing(edit app, key)
    :drawing(draft) => match key {
      :enter => app.fix_edge()
      :escape => app.mode = :browsing
      else => app.message = while_drawing(edit draft, app.meeting.chart, key) else ""
    }
    :setting_terms(cursor, _) => while_setting_terms(edit app, copy cursor, key)
    :renaming(_) | :setting_limit(_) => if key is :escape { app.mode = :browsing }
    :comparing | :showing_months | :reading_aloud => while_reviewing(edit app, key)
    :showing_help => app.mode = :browsing
  }
}

fn while_browsing(edit app: App, key: Key) {
  match key {
    :char('n') => app.begin_closure()
    :char('e') => app.begin_edge()
    :char('m') => app.move_edge()
    :backspace | :delete => app.remove_edge()
    :char('x') => app.remove_closure()
    :char('t') => app.begin_terms()
    :tab => app.select_next_closure(1)
    :up => app.select_next_edge(-1)
    :down => app.select_next_edge(1)
    :left => app.turn(-1)
    :right => app.turn(1)
    :char('p') => app.add_proposal([])
    :char('d') => app.add_proposal(app.meeting.closures())
    :char('r') => app.mode = :renaming("")
    :char('X') => app.remove_proposal()
    :char('c') => app.mode = :comparing
    :char('w') => app.mode = :reading_aloud
    :char('h') => app.mode = :showing_months
    :char('l') => app.mode = :setting_limit("")
    :char('?') => app.mode = :showing_help
    :char('g') => app.show_next_group()
    :char('s') => app.show_next_month()
    :char('u') => app.undo()
    :char('q') => ui.quit()
    else => {}
  }
}

// Returns a message if the key is refused.
fn while_drawing(edit draft: Draft, chart: Chart, key: Key) -> Text? {
  match key {
    :left => draft.move_pointer(chart, -1, 0)
    :right => draft.move_pointer(chart, 1, 0)
    :up => draft.move_pointer(chart, 0, -1)
    :down => draft.move_pointer(chart, 0, 1)
    :char(' ') => draft.flip(chart)
    :char(letter) => if not draft.type_letter(chart, letter) {
      return "No landmark is marked {letter}."
    }
    else => {}
  }

  none
}

fn while_setting_terms(edit app: App, cursor: Cursor, key: Key) {
  match key {
    :left => app.move_to_term(cursor.moved(-1, app.meeting.chart.gear))
    :right => app.move_to_term(cursor.moved(1, app.meeting.chart.gear))
    :up | :down | :tab => app.move_to_term(cursor.other_row())
    :char(' ') => app.toggle_term(cursor)
    :char('a') => app.toggle_row_of_terms(cursor)
    :enter | :char('t') => app.mode = :browsing
    :escape => app.cancel_terms()
    else => {}
  }
}

fn while_reviewing(edit app: App, key: Key) {
  match key {
    :left => app.turn(-1)
    :right => app.turn(1)
    :char('c') => app.mode = :comparing
    :char('w') => app.mode = :reading_aloud
    :char('h') => app.mode = :showing_months
    :enter | :escape => app.mode = :browsing
    :char('q') => ui.quit()
    else => {}
  }
}
