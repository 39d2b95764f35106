// Runs the whole view with no terminal, and reads the screen as the meeting would.
import extra/term_ui as ui
import extra/tui { Frame }
import ./app { App }
import ./calendar
import ./chart { Chart }
import ./closure { Proposal }
import ./impact { Cover, Loss }
import ./meeting { Meeting }
import ./samples { lagoon, with_no_limit }
import ./share
import ./view

// The app on a screen of its own, for a test to type at.
pub data Desk { app: App, session: ui.Session }

pub fn Desk.new(take app: App, size: (Int, Int) = (80, 24)) -> Desk {
  Desk { app, session: ui.Session.new(size) }
}

pub fn desk_on(chart: Chart, proposals: [Proposal], size: (Int, Int) = (80, 24)) -> Desk {
  Desk.new(App { meeting: Meeting.new(chart, with_no_limit(proposals)) }, size)
}

// Returns the text on the screen after these keys. They're typed one by one, so an Esc among them
// is never Alt. Keys that are held with Alt are tested on the whole program, in keyboard.tests.
pub fn Desk.press(edit self, keys: Str) -> Text {
  @session.send_keys(keys, uses_alt: false)
  @frame().text()
}

pub fn Desk.frame(edit self) -> Frame {
  @session.render((edit provider) => with ui.View = edit provider { view.show(edit @app) })
}

pub fn meeting_after(chart: Chart, proposals: [Proposal], keys: Str) -> Meeting {
  var desk = desk_on(chart, proposals)
  _ = desk.press(keys)
  desk.app.meeting
}

pub fn screen_on(
  chart: Chart,
  proposals: [Proposal],
  keys: Str,
  size: (Int, Int) = (80, 24),
) -> Text {
  var desk = desk_on(chart, proposals, size)
  desk.press(keys)
}

// The screen after these keys, while the last save has failed.
pub fn unsaved_screen(
  chart: Chart,
  proposals: [Proposal],
  keys: Str,
  size: (Int, Int) = (80, 24),
) -> Text {
  var desk = desk_on(chart, proposals, size)
  desk.app.save_problem = "the disk is full"
  desk.press(keys)
}

pub fn cove_screen(keys: Str, size: (Int, Int) = (80, 24)) -> Text {
  screen_on(samples.cove(), [], keys, size)
}

pub fn lagoon_screen(proposals: [Proposal], keys: Str, size: (Int, Int) = (80, 24)) -> Text {
  screen_on(lagoon(), proposals, keys, size)
}

// The practice map with no proposals, as the tickets' cases begin.
pub fn bay_screen(keys: Str, size: (Int, Int) = (80, 24)) -> Text {
  screen_on(samples.kelapa_bay(), [], keys, size)
}

pub fn without_scroll_bar(screen: Str) -> Text {
  screen.lines().map(line => line.trim_suffix("┃").trim_suffix("│")).join("\n")
}

// Returns what a row has in `count` columns, from `first` on.
pub fn cells(row: Str, first: Size, count: Size) -> Text {
  all = row.char_list()
  all[min(first, all.size)..].first_items(count).map(cell => "{cell}").join("")
}

// A bar as it's seen: how many cells it has of each kind, and the percentage after them.
pub data Bar { solid: Size, shaded: Size, length: Size, percent: Text }

// Returns the bars that are to the right of this label, from left to right.
pub fn bars_after(screen: Str, label: Str) -> List<Bar> {
  [words] = without_scroll_bar(screen).cut_text(worst_heading).0.lines().filter_map(line => {
    found = (try line.cut_text("{label} ").1).words().list()
    if found.get(1) is some(second) and second.ends_with("%") { found } else { none }
  }) else panic("there isn't exactly one row of bars for {label}")

  words.chunks(2).map(pair => Bar {
    solid: pair[0].count("█"),
    shaded: pair[0].count("▒"),
    length: pair[0].char_count(),
    percent: pair[1],
  })
}

const worst_heading = "Share displaced in the worst month"

// Returns a group's worst figures in the comparison, from left to right.
pub fn worst_after(screen: Str, group: Str) -> List<Text> {
  rows = screen.cut_text(worst_heading).1 else panic("there are no worst figures")
  row = rows.lines().filter_map(line => line.strip_prefix("{group} ")).first()
    else panic("{group} has no worst figures")
  row.words().filter(word => word.ends_with("%")).map(word => "{word}")
}

pub fn Bar.shows_cover(self, cover: Cover) -> Bool {
  @shows(cover.fully_protected, cover.protected, cover.total)
}

pub fn Bar.shows_loss(self, loss: Loss) -> Bool {
  @shows(loss.lost_grams, loss.lost_grams, loss.usual_grams)
}

fn Bar.shows(self, solid: Int, part: Int, whole: Int) -> Bool {
  @solid == share.scaled(solid, whole, @length)
    and @solid + @shaded == share.scaled(part, whole, @length)
    and @percent == share.percent(part, whole).text()
}

// Returns a group's twelve figures in the table of months, each with any mark that it has.
pub fn months_after(screen: Str, group: Str) -> List<Text> {
  table = screen.cut_text("month's catch displaced").1 else panic("there's no table")
  rest = table.replace("!", "! ").words().list().join(" ").cut_text("{group} ").1
    else panic("{group} has no row")
  rest.words().list().first_items(12).map(figure => "{figure}")
}

// Reads a figure of that table as a number, which is below 0 for a month with no share.
pub fn value_of(figure: Str) -> F64 {
  match figure.trim_suffix("!") {
    "-" => -1.0
    "<1%" => 0.5
    ">99%" => 99.5
    else => figure.trim_chars(ascii_set("%!")).to_float() else panic("`{figure}` isn't a figure")
  }
}

// Returns the proposals whose names head the comparison's columns, from left to right.
pub fn compared(screen: Str, proposals: [Proposal]) -> List<Proposal> {
  below_title = screen.cut_text(" Lagoon · ").1 else panic("there's no title")
  below_title.lines()[1].words().map(name => {
    copy proposals.first_where(proposal => proposal.name == name) else panic("{name} is unknown")
  })
}

// Joins rows that were wrapped, and drops their indentation.
pub fn unwrapped(rows: Str) -> Text { rows.words().list().join(" ").replace("- ", "-") }

pub const all_clear = "No group is left without grounds by what's shown here."

// Returns all that's above the title.
pub fn banner_of(screen: Str) -> Text { unwrapped(screen.cut_text("Lagoon ·").0) }

// What the banner has to say of one proposal, which is nothing if it strands nobody.
pub fn stranded_by(proposal: Proposal) -> Text {
  impact.assess(lagoon(), proposal.closures).losses
    .filter(loss => loss.stranded_months.size > 0)
    .map(loss => "{loss.group} ({calendar.brief(loss.stranded_months)})")
    .join(", ")
}

// Returns the row of the map's screen that says who's over the limit.
pub fn limit_row_of(screen: Str) -> Text? {
  row = screen.lines()
    .first_where(line => line.starts_with("Over the") or line.starts_with("Nobody is"))
  "{(try row).trim_end()}"
}

// Returns what the opening notice says, or none if this is another screen.
pub fn notice_in(screen: Str) -> Text? {
  text = unwrapped(screen)
  (above_hints, hints) = text.cut_text(" ↑↓ scroll Enter go on to the map")
  if hints is none { return none }

  // The title ends with the current proposal's position.
  below_title = above_hints.cut_text(" · ").1?.cut_text(") ").1 else panic("there's no title")
  below_title.replace("Check these proposals before you read them out. ", "")
}
