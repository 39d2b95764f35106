// The drawing table: the map, the bars beside it, and the selected closure below.
import extra/term_ui as ui
import extra/tui { Run, Style }
import ./app { App }
import ./bars
import ./calendar { Month }
import ./chart_view { Layers }
import ./closure { Closure }
import ./draft { Draft }
import ./limit_row
import ./terms { Cursor }
import ./words

const edge_rows = 3
const selected_style = Style { color: :yellow, bold: true }

pub fn show(app: App, columns: Size) {
  bar_columns = min(max(columns / 3, 34), columns / 2)
  ui.row(height: :fill, gap: 1, () => {
    map(app)
    ui.column(width: :fixed(bar_columns), () => bars.show(app.shown().impact, bar_columns))
  })

  if app.meeting.limit() is some(most) {
    limit_row.show_on_one_row(app.shown().impact, most, columns)
  }

  if app.mode is :drawing(draft) { return drawing_details(app, draft, columns) }
  area = app.closure() else return details(
    [[Run { text: "There are no closures yet. Press n to draw one." }]],
    columns,
  )

  if app.mode is :setting_terms(cursor, _) { return terms_details(app, area, cursor, columns) }
  ui.column(height: :fixed(edge_rows + 1), () => closure_details(app, area))
}

fn map(app: App) {
  season = app.shown_month?.title else "All year"
  group = app.group()
  ui.column(width: :fill, () => {
    ui.label(if group is some(shown) { "{season}: grounds of {shown.name}" } else { "{season}" })
    ui.canvas((edit frame) => chart_view.draw(edit frame, app.meeting.chart, layers(app)))
    ui.styled_text(chart_view.legend(group is not none), wraps: false)
  })
}

fn layers(app: App) -> Layers {
  var shown = Layers {
    months: app.months(),
    grounds: app.group()?.grounds else [],
    closures: app.shown().proposal.closures,
  }

  if app.closure() is some(area) {
    shown.lines = area.edges
    shown.active_line = area.edges[app.shown_slot().edge]
  }

  if app.mode is :drawing(draft) { shown.pointer = draft.pointer }
  shown
}

fn closure_heading(app: App, area: Closure) -> Run {
  place = "{app.slot.closure + 1} of {app.meeting.closures().size}"
  covered = "{calendar.brief(area.months)}; {words.gear(app.meeting.chart, area.gear)}"
  Run { text: "Closure {place}: {covered}", style: Style { bold: true } }
}

fn closure_details(app: App, area: Closure) {
  ui.styled_text([closure_heading(app, area)], wraps: false)

  first = max(app.slot.edge + 1 - edge_rows, 0)
  for at in first..min(first + edge_rows, area.edges.size) {
    is_selected = at == app.slot.edge
    ui.label(
      "{if is_selected { ">" } else { " " }} {at + 1}/{area.edges.size} {words.side(area.edges[at])}",
      style: if is_selected { selected_style } else { Style {} },
    )
  }
}

fn drawing_details(app: App, draft: Draft, columns: Size) {
  status = if draft.first is some(landmark) {
    "From {landmark.name} to which landmark?"
  } else {
    "Closing {words.side(draft.edge())}"
  }

  key = app.meeting.chart.landmarks.map(mark => "{mark.key}\u{a0}{mark.name}").join("   ")
  details([[Run { text: status, style: selected_style }], [Run { text: key }]], columns)
}

fn terms_details(app: App, area: Closure, cursor: Cursor, columns: Size) {
  months = Month.all.flat_map(month => {
    box(month.short, area.months.has(month), cursor == :month(month))
  })

  var gear = List<Run>()
  for at, name in app.meeting.chart.gear {
    gear.append(box(name, area.gear.has(name), cursor == :gear(at)))
  }

  details([[closure_heading(app, area)], months, gear], columns)
}

fn box(title: Str, is_ticked: Bool, has_cursor: Bool) -> List<Run> {
  style = Style { color: if is_ticked { :yellow } else { :usual }, reverse: has_cursor }
  [Run { text: "{if is_ticked { "■" } else { "□" }}\u{a0}{title}", style }, Run { text: " " }]
}

// This is as tall as a closure's details if that's enough, so that the map keeps its size.
fn details(paragraphs: [List<Run>], columns: Size) {
  rows = paragraphs.sum(runs => tui.wrap(runs, columns).size)
  ui.column(height: :fixed(max(rows, edge_rows + 1)), () => {
    for runs in paragraphs { ui.styled_text(runs) }
  })
}
