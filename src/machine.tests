// Works a table that's running as a process on a simulated machine, at 80 by 24.
import extra/tui
import server/scenarios { HostProcess, becomes_true, start_command, wait }
import ./main
import ./samples { practice_map }

// The machine has the practice map in bay.map, and no proposals file yet.
pub fn on_the_practice_map(scene: fn()) {
  scenarios.run(main.main, autostart: false, files: [("bay.map", practice_map)], scene)
}

pub fn start_table() -> HostProcess { start_on("bay.map bay.json", "Kelapa Bay") }

pub fn hold_meeting(keys: Str) {
  table = start_table()
  press(table, keys)
  expect quit(table) == 0
}

// Returns once the map's title is on the screen.
pub fn start_on(files: Str, title: Str) -> HostProcess {
  table = start_command(files, has_terminal: true)
  expect becomes_true(1s, () => screen_of(table).contains(title))
  table
}

pub fn screen_of(table: HostProcess) -> Text {
  var pane = tui.Pane.new(80, 24, 0)
  _ = pane.push(table.terminal_output().bytes)
  pane.frame(0).text()
}

// Types the keys, and allows half a second for a save.
pub fn press(table: HostProcess, keys: Str) {
  table.type_text(keys)
  wait(500ms)
}

pub fn quit(table: HostProcess) -> Int? {
  table.type_text("q")
  table.wait_for_exit(5s)
}
