// A proposal by months: the share of each month's catch that each group gives up.
import extra/term_ui as ui
import extra/tui { Run, Style }
import ./calendar { Month }
import ./impact { Impact, Loss }
import ./limit { Limit, is_over }
import ./share { Percent }
import ./widgets { heading, heading_style }

// Room for ">99%" and its mark. A month gets one more column if there's room.
const min_month_columns = 5

const over_style = Style { color: :red, bold: true }

data Widths { name: Size, month: Size }

// The months come first, since a name that doesn't fit beside them can go above them.
fn Widths.fit(losses: [Loss], columns: Size) -> Widths {
  room = max(columns - 1, 0)  // One column is left for the scroll bar.
  longest = losses.map(loss => tui.display_width(loss.group)).max() else 0
  name = min(longest + 1, max(room - 12 * min_month_columns, 0))
  Widths { name, month: ((room - name) / 12).clamp(min_month_columns, min_month_columns + 1) }
}

pub fn show(effects: Impact, limit_if_any: Limit?, columns: Size) {
  widths = Widths.fit(effects.losses, columns)
  heading("Share of each month's catch displaced (- when they don't fish)")
  if limit_if_any is some(limit) { ui.label("Months over the {limit}% limit are marked with !") }
  row("", widths, month => Run { text: cell(month.short, " ", widths), style: heading_style })
  ui.scroll("months", () => {
    for loss in effects.losses {
      row(loss.group, widths, month => share_cell(loss.share_in(month), limit_if_any, widths))
    }
  })
}

fn share_cell(shown: Percent?, limit_if_any: Limit?, widths: Widths) -> Run {
  figure = shown?.text() else "-"
  if limit_if_any is some(limit) and is_over(shown, limit) {
    Run { text: cell(figure, "!", widths), style: over_style }
  } else {
    Run { text: cell(figure, " ", widths) }
  }
}

fn cell(figure: Str, mark: Str, widths: Widths) -> Text { (figure + mark).pad_start(widths.month) }

fn row(name: Str, widths: Widths, cell_for: fn(Month) -> Run) {
  widgets.labeled_row(name, widths.name, Month.all.map(month => cell_for(month)))
}
