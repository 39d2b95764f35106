// The banner at the top of every screen, which names each group that's left with no grounds.
import extra/term_ui as ui
import extra/tui { Run, Style }
import ./calendar
import ./impact { Impact, Loss }

const page_time = 4s
const alarm = Style { color: :numbered(231), background: :numbered(160), bold: true }

// Returns none if no group is stranded.
pub fn names(effects: Impact) -> Text? {
  claim (result is none) == every loss in effects.losses { loss.stranded_months.size == 0 }
  claim every loss in effects.losses {
    if loss.stranded_months.size > 0 and result is some(text) { text.contains(mention(loss)) }
  }

  stranded = effects.stranded()
  if stranded.is_empty() { return none }
  stranded.map(loss => mention(loss)).join(", ")
}

fn mention(loss: Loss) -> Text {
  claim result.starts_with(loss.group) and result.contains(calendar.brief(loss.stranded_months))

  "{loss.group} ({calendar.brief(loss.stranded_months)})"
}

// The banner takes up to half of the screen. If that isn't enough it turns its own pages, since
// cutting it short would leave somebody out.
pub fn show(stranded: [Text], columns: Size, rows: Size) {
  if stranded.is_empty() {
    return ui.label("No group is left without grounds by what's shown here.", style: Style {
      color: :green,
    })
  }

  lines = tui.wrap([Run { text: "NO GROUNDS LEFT: {stranded.join("; ")}", style: alarm }], columns)
  height = min(lines.size, max(rows / 2, 1))
  pages = lines.chunks(height).list()
  if pages.size > 1 { _ = ui.every("turn the page", page_time) }
  page = pages[ui.elapsed().ms() / page_time.ms() % pages.size]
  ui.canvas(height: :fixed(height), (edit frame) => {
    for row in 0..height { frame.put(0, row, " ".repeat(columns), alarm) }
    for row, line in page { frame.put_row(0, row, line) }
  })
}
