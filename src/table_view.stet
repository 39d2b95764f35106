// The drawing table: the map, the bars beside it, and the selected closure below.
import extra/term_ui as ui
import extra/tui { Run, Style }
import ./app { App }
import ./bars
import ./calendar
import ./chart_view { Layers }
import ./closure { Closure }
import ./draft { Draft }
import ./words

const edge_rows = 3
const selected_style = Style { color: :yellow, bold: true }

pub fn show(app: App, columns: Size) {
  bar_columns = min(max(columns / 3, 34), columns / 2)
  ui.row(height: :fill, gap: 1, () => {
    map(app)
    ui.column(width: :fixed(bar_columns), () => bars.show(app.shown().impact, bar_columns))
  })

  if app.mode is :drawing(draft) { return drawing_details(app, draft, columns) }
  ui.column(height: :fixed(edge_rows + 1), () => {
    if app.closure() is some(area) { return closure_details(app, area) }
    ui.label("This proposal has no closures yet. Press n to draw one.")
  })
}

fn map(app: App) {
  season = app.shown_month?.title else "All year"
  group = app.group()
  ui.column(width: :fill, () => {
    ui.label(if group is some(shown) { "{season}: grounds of {shown.name}" } else { "{season}" })
    ui.canvas((edit frame) => chart_view.draw(edit frame, app.meeting.chart, layers(app)))
    ui.styled_text(chart_view.legend(group is not none), wraps: false)
  })
}

fn layers(app: App) -> Layers {
  var shown = Layers {
    months: app.months(),
    grounds: app.group()?.grounds else [],
    closures: app.shown().proposal.closures,
  }

  if app.closure() is some(area) {
    shown.lines = area.edges
    shown.active_line = area.edges[app.shown_slot().edge]
  }

  if app.mode is :drawing(draft) { shown.pointer = draft.pointer }
  shown
}

fn closure_details(app: App, area: Closure) {
  place = "{app.slot.closure + 1} of {app.meeting.closures().size}"
  terms = "{calendar.brief(area.months)}, {words.gear(app.meeting.chart, area.gear)}"
  ui.label("Closure {place}: {terms}", style: Style { bold: true })

  first = max(app.slot.edge + 1 - edge_rows, 0)
  for at in first..min(first + edge_rows, area.edges.size) {
    is_selected = at == app.slot.edge
    ui.label(
      "{if is_selected { ">" } else { " " }} {at + 1}/{area.edges.size} {words.side(area.edges[at])}",
      style: if is_selected { selected_style } else { Style {} },
    )
  }
}

fn drawing_details(app: App, draft: Draft, columns: Size) {
  status = if draft.first is some(landmark) {
    "From {landmark.name} to which landmark?"
  } else {
    "Closing {words.side(draft.edge())}"
  }

  // This is as tall as a closure's details if that's enough, so that the map keeps its size.
  key = app.meeting.chart.landmarks.map(mark => "{mark.key}\u{a0}{mark.name}").join("   ")
  rows = [status, key].sum(text => tui.wrap([Run { text }], columns).size)
  ui.column(height: :fixed(max(rows, edge_rows + 1)), () => {
    ui.text(status, style: selected_style)
    ui.text(key)
  })
}
