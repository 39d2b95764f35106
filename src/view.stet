// The whole screen: the banner, the title, what the mode shows, and the hints.
import extra/term_ui as ui
import extra/tui { Run, Style }
import ./app { App }
import ./banner
import ./keys
import ./table_view

// Nothing here floats over the screen, so nothing can cover the banner.
pub fn show(edit app: App) {
  ui.with_size((columns, rows) => {
    banner.show(stranded(app), columns, rows)
    ui.column(height: :fill, () => {
      ui.label(title(app), style: Style { reverse: true, bold: true })
      table_view.show(app, columns)
      footer(app, columns)
    })
  })

  keys.listen(edit app)
}

fn stranded(app: App) -> List<Text> {
  [banner.names(app.shown().impact)].filter_map(names => names)
}

fn title(app: App) -> Text {
  place = "{app.meeting.position() + 1} of {app.meeting.entries().size}"
  " {app.meeting.chart.title} · {app.shown().proposal.name} ({place})"
}

fn footer(app: App, columns: Size) {
  if not app.notice.is_empty() {
    ui.text(app.notice, style: Style { color: :yellow, bold: true })
  }

  var line = List<Run>()
  for (key, action) in keys.hints(app.mode) {
    hint = [Run { text: key, style: Style { color: :cyan, bold: true } }, Run { text: " {action}" }]
    if tui.row_width(line) + tui.row_width(hint) > columns {
      ui.styled_text(replace(edit line, []), wraps: false)
    }

    line.extend(hint)
    line.push(Run { text: "  " })
  }

  _ = line.pop()
  ui.styled_text(line, wraps: false)
}
