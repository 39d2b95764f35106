// The drawing table: the map, the bars beside it, and the selected closure below.
import extra/term_ui as ui
import extra/tui { Run, Style }
import ./app { App }
import ./bars
import ./calendar { Month }
import ./chart_view { Layers }
import ./closure { Closure }
import ./draft { Draft }
import ./limit_row
import ./terms { Cursor }
import ./widgets { heading_style, text_height }
import ./words

// A closure's heading and three of its edges.
const detail_rows = 4

// The map is sized with this to spare, for the limit's row or a message, so that it holds still as
// those come and go.
const spare_rows = 1

const selected_style = Style { color: :yellow, bold: true }

// `usual_rows` is what `rows` is when only the map's own hints are below.
pub fn show(app: App, columns: Size, rows: Size, usual_rows: Int) {
  bar_columns = min(max(columns / 3, 34), columns / 2)
  heading_rows = text_height(map_heading(app), max(columns - bar_columns - 1, 0))
  map_rows = max(usual_rows - detail_rows - spare_rows, heading_rows)
  ui.row(height: :fill, gap: 1, () => {
    ui.with_size((_, room) => map(app, min(map_rows, room), heading_rows))
    ui.with_size(width: :fixed(bar_columns), (_, room) => {
      bars.show(app.shown().impact, bar_columns, room)
    })
  })

  // However long its lists are, what's below leaves room for the map's heading, and beside that for
  // the count of bars.
  kept_rows = max(heading_rows, bars.count_rows)
  ui.column(
    height: :at_most(max(rows - kept_rows, 0)),
    () => below_map(app, columns, rows - map_rows),
  )
}

fn below_map(app: App, columns: Size, rows: Int) {
  var rows_left = rows
  if app.meeting.limit() is some(limit) {
    limit_row.show_on_one_row(app.shown().impact, limit, columns)
    rows_left -= 1
  }

  // The details give way before the map does, but keep room for a heading and the selected edge.
  height = rows_left.clamp(2, detail_rows)
  if app.mode is :drawing(draft) { return details(drawing_details(app, draft), columns, height) }
  area = app.closure() else return details(
    [[Run { text: "There are no closures yet. Press n to draw one." }]],
    columns,
    height,
  )

  if app.mode is :setting_terms(cursor, _) {
    return details(terms_details(app, area, cursor), columns, height)
  }

  ui.column(height: :fixed(height), () => closure_details(app, area, height - 1))
}

fn map_heading(app: App) -> Text {
  season = app.shown_month?.title else "All year"
  if app.group() is some(shown) { "{season}: grounds of {shown.name}" } else { "{season}" }
}

fn map(app: App, rows: Size, heading_rows: Size) {
  ui.column(height: :fixed(rows), () => {
    ui.text(map_heading(app))
    if rows > heading_rows {
      ui.canvas((edit frame) => chart_view.draw(edit frame, app.meeting.chart, layers(app)))
      ui.styled_text(chart_view.legend(app.shown_group is not none), wraps: false)
    }
  })
}

fn layers(app: App) -> Layers {
  var shown = Layers {
    months: app.months(),
    grounds: app.group()?.grounds else [],
    closures: app.shown().proposal.closures,
  }

  if app.closure() is some(area) {
    shown.lines = area.edges
    shown.active_line = area.edges[app.shown_slot().edge]
  }

  if app.mode is :drawing(draft) { shown.pointer = draft.pointer }
  shown
}

fn closure_heading(app: App, area: Closure) -> Run {
  place = "{app.slot.closure + 1} of {app.meeting.closures().size}"
  covered = "{calendar.brief(area.months)}; {words.gear(app.meeting.chart, area.gear)}"
  Run { text: "Closure {place}: {covered}", style: heading_style }
}

fn closure_details(app: App, area: Closure, edge_rows: Size) {
  ui.styled_text([closure_heading(app, area)], wraps: false)

  first = max(app.slot.edge + 1 - edge_rows, 0)
  for at in first..min(first + edge_rows, area.edges.size) {
    is_selected = at == app.slot.edge
    ui.label(
      "{if is_selected { ">" } else { " " }} {at + 1}/{area.edges.size} {words.side(area.edges[at])}",
      style: if is_selected { selected_style } else { Style {} },
    )
  }
}

fn drawing_details(app: App, draft: Draft) -> List<List<Run>> {
  status = if draft.first is some(landmark) {
    "From {landmark.name} to which landmark?"
  } else {
    "Closing {words.side(draft.edge())}"
  }

  key = app.meeting.chart.landmarks.map(mark => "{mark.key}\u{a0}{mark.name}").join("   ")
  [[Run { text: status, style: selected_style }], [Run { text: key }]]
}

fn terms_details(app: App, area: Closure, cursor: Cursor) -> List<List<Run>> {
  months = Month.all.flat_map(month => {
    box(month.short, area.months.has(month), cursor == :month(month))
  })

  var gear = List<Run>()
  for at, name in app.meeting.chart.gear {
    gear.append(box(name, area.gear.has(name), cursor == :gear(at)))
  }

  [[closure_heading(app, area)], months, gear]
}

fn box(title: Str, is_ticked: Bool, has_cursor: Bool) -> List<Run> {
  style = Style { color: if is_ticked { :yellow } else { :usual }, reverse: has_cursor }
  [Run { text: "{if is_ticked { "■" } else { "□" }}\u{a0}{title}", style }, Run { text: " " }]
}

// This is taller than `height` only if it has to be.
fn details(paragraphs: [List<Run>], columns: Size, height: Size) {
  rows = paragraphs.sum(runs => tui.wrap(runs, columns).size)
  ui.column(height: :fixed(max(rows, height)), () => {
    for runs in paragraphs { ui.styled_text(runs) }
  })
}
