// The whole screen: the banner, the title, what the mode shows, and the hints.
import extra/term_ui as ui
import extra/tui { Run, Style }
import ./app { App, Mode }
import ./banner
import ./compare_view
import ./keys
import ./meeting { Assessed, Meeting }
import ./months_view
import ./notice { Notice }
import ./pages
import ./table_view
import ./widgets

// Nothing here floats over the screen, so nothing can cover the banner.
pub fn show(edit app: App) {
  ui.with_size((columns, rows) => {
    banner.show(stranded(app, columns), columns, rows)
    ui.with_size((_, below_banner) => {
      ui.label(title(app, columns), style: Style { reverse: true, bold: true })
      usual_rows = below_banner - 1 - hint_rows(:browsing, columns).size

      // Unlike a column, this never grows to fit its content, so the footer keeps its rows.
      ui.with_size((_, body_rows) => body(app, columns, body_rows, usual_rows))
      prompt(edit app)
      footer(app, columns)
    })
  })

  keys.listen(edit app)
}

fn body(app: App, columns: Size, rows: Size, usual_rows: Int) {
  match app.mode {
    :showing_notice(opening) => pages.opening_notice(opening.paragraphs(app.meeting))
    :browsing | :drawing(_) | :setting_terms(_, _) | :renaming(_) | :setting_limit(_) => {
      table_view.show(app, columns, rows, usual_rows)
    }
    :comparing => compare_view.show(app.meeting, columns)
    :showing_months => months_view.show(app.meeting.current().impact, app.meeting.limit(), columns)
    :reading_aloud =>
      pages.read_aloud(app.meeting.chart, app.meeting.current(), app.meeting.limit())
    :showing_help => pages.help()
  }
}

// Covers every proposal that's on the screen.
fn stranded(app: App, columns: Size) -> List<Text> {
  claim if app.mode is :comparing {
    every entry in compare_view.visible(app.meeting, columns) {
      if banner.names(entry.impact) is some(names) {
        any text in result { text.ends_with(names) }
      }
    }
  } else if app.mode is :showing_notice(opening) {
    every at, entry in app.meeting.entries() {
      if (at == app.meeting.position()
            or any concern in opening.concerns { concern.position == at })
          and banner.names(entry.impact) is some(names) {
        any text in result { text.ends_with(names) }
      }
    }
  } else {
    if banner.names(app.shown().impact) is some(names) { result == [names] } else { result == [] }
  }

  entries = match app.mode {
    :comparing => compare_view.visible(app.meeting, columns)
    :showing_notice(opening) => named_with_notice(app.meeting, opening)
    else => return [banner.names(app.shown().impact) else return []]
  }

  entries.filter_map(entry => { "in {entry.proposal.name}, {try banner.names(entry.impact)}" })
}

// The notice names the proposals that it concerns, and the title above it names the current one.
fn named_with_notice(meeting: Meeting, opening: Notice) -> List<Frozen<Assessed>> {
  claim every at, entry in meeting.entries() {
    if at == meeting.position() or any concern in opening.concerns { concern.position == at } {
      any listed in result { identical(listed, entry) }
    }
  }

  var named = List<Frozen<Assessed>>()
  for at, entry in meeting.entries() {
    if at == meeting.position() or opening.concerns.any(concern => concern.position == at) {
      named.push(entry)
    }
  }

  named
}

fn prompt(edit app: App) {
  if edit app.mode is :renaming(typed) and widgets.prompt("name", "New name: ", edit typed) {
    app.finish_renaming()
  }

  if edit app.mode is :setting_limit(typed)
      and widgets.prompt("limit", "Limit on a month's loss, from 1 to 99%: ", edit typed) {
    app.finish_setting_limit()
  }
}

// If there isn't room for it all, the map's title is cut first, and then the proposal's name.
fn title(app: App, columns: Size) -> Text {
  place = "({app.meeting.position() + 1} of {app.meeting.entries().size})"
  room = max(columns - tui.display_width("  ·  {place}"), 0)
  name = tui.truncate(app.shown().proposal.name, room)
  map_title = tui.truncate(app.meeting.chart.title, max(room - tui.display_width(name), 0))
  " {map_title} · {name} {place}"
}

fn footer(app: App, columns: Size) {
  if app.save_problem is some(reason) {
    ui.text("NOT SAVED: {reason}", style: Style { color: :red, bold: true })
  }

  if not app.message.is_empty() {
    ui.text(app.message, style: Style { color: :yellow, bold: true })
  }

  for line in hint_rows(app.mode, columns) { ui.styled_text(line, wraps: false) }
}

fn hint_rows(mode: Mode, columns: Size) -> List<List<Run>> {
  var rows = List<List<Run>>(), line = List<Run>()
  for (key, action) in keys.hints(mode) {
    hint = [Run { text: key, style: Style { color: :cyan, bold: true } }, Run { text: " {action}" }]
    if tui.row_width(line) + tui.row_width(hint) > columns { rows.push(replace(edit line, [])) }

    line.extend(hint)
    line.push(Run { text: "  " })
  }

  _ = line.pop()
  rows + [line]
}
