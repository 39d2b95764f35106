// The screen, and what each key does.
import extra/term_ui as ui
import extra/tui { Style }
import ./app { App }
import ./chart_view { Layers }

pub fn show(edit app: App) {
  ui.label(" {app.chart.title}", style: Style { reverse: true, bold: true })
  map(app)
  ui.label("g grounds  s season  q quit")
  if ui.is_pressed(:char('g')) { app.show_next_group() }
  if ui.is_pressed(:char('s')) { app.show_next_month() }
  if ui.is_pressed(:char('q')) { ui.quit() }
}

fn map(app: App) {
  group = app.group()
  layers = Layers { months: app.months(), grounds: group?.grounds else [] }
  season = app.shown_month?.title else "All year"
  ui.column(width: :fill, () => {
    ui.label(if group is some(shown) { "{season}: grounds of {shown.name}" } else { "{season}" })
    ui.canvas((edit frame) => chart_view.draw(edit frame, app.chart, layers))
    ui.styled_text(chart_view.legend(group is not none), wraps: false)
  })
}
