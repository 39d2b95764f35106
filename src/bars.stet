// Bars for habitat protected and catch displaced.
import extra/term_ui as ui
import extra/tui { Color, Run, Style }
import ./impact { Cover, Impact, Loss }
import ./share
import ./words

// Room for a space and ">99%".
const percent_columns = 5

// The groups are ranked, so if they don't all fit, it's those that lose least that are cut off.
pub fn show(effects: Impact, columns: Size) {
  name_columns = columns * 2 / 5
  rest = columns - name_columns
  heading("Habitat protected")
  labeled("Reef", name_columns, for_cover(effects.reef, rest))
  labeled("Seagrass", name_columns, for_cover(effects.seagrass, rest))
  ui.label("█ all year, all gear  ▒ in part", style: Style { dim: true })
  ui.label("")
  heading("Share of catch displaced")
  for loss in effects.ranked_losses() { labeled(loss.group, name_columns, for_loss(loss, rest)) }
  ui.text(words.verdict(effects), style: Style { color: :yellow })
}

fn heading(title: Str) { ui.label(title, style: Style { bold: true }) }

// A name that doesn't fit beside its bar goes above it, since two that were cut could look the
// same.
fn labeled(name: Str, name_columns: Size, take runs: List<Run>) {
  spare = name_columns - tui.display_width(name)
  if spare <= 0 { ui.text(name) }
  runs.insert(0, Run {
    text: if spare > 0 { name + " ".repeat(spare) } else { " ".repeat(name_columns) },
  })

  ui.styled_text(runs, wraps: false)
}

pub fn for_cover(cover: Cover, columns: Size) -> List<Run> {
  if cover.total == 0 { return [Run { text: "none on the map" }] }
  bar(cover.fully_protected, cover.protected, cover.total, :green, columns)
}

pub fn for_loss(loss: Loss, columns: Size) -> List<Run> {
  color: Color = if loss.stranded_months.is_empty() { :yellow } else { :red }
  bar(loss.lost_grams, loss.lost_grams, loss.usual_grams, color, columns)
}

// The bar is solid as far as `solid`, and shaded from there to `part`.
fn bar(solid: Int, part: Int, whole: Int, color: Color, columns: Size) -> List<Run> {
  length = max(columns - percent_columns, 2)
  solid_end = share.scaled(solid, whole, length)
  end = share.scaled(part, whole, length)
  [
    Run { text: "█".repeat(solid_end) + "▒".repeat(end - solid_end), style: Style { color } },
    Run { text: "·".repeat(length - end), style: Style { dim: true } },
    Run { text: share.percent(part, whole).text().pad_start(percent_columns) },
  ]
}
