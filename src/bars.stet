// Bars for habitat protected and catch displaced.
import extra/term_ui as ui
import extra/tui { Color, Run, Style }
import ./impact { Cover, Impact, Loss }
import ./share
import ./words

// Room for a space and ">99%".
const percent_columns = 5

// Where rows are short, a verdict that's longer than this counts the tied groups in place of naming
// them.
const verdict_rows = 3

pub fn show(effects: Impact, columns: Size) {
  heading("Habitat protected")
  labeled("Reef", columns, for_cover(effects.reef, bar_columns(columns)))
  labeled("Seagrass", columns, for_cover(effects.seagrass, bar_columns(columns)))
  ui.label("█ all year, all gear  ▒ in part", style: Style { dim: true })
  ui.label("")
  heading("Share of catch displaced")
  ui.with_size((_, rows) => show_losses(effects, columns, rows))
}

// The groups are ranked, so if they don't all fit, it's those that lose least that are left out.
fn show_losses(effects: Impact, columns: Size, rows: Size) {
  losses = effects.ranked_losses()
  heights = losses.map(loss => labeled_height(loss.group, columns))
  tied = effects.hardest_hit().size
  var verdict = words.verdict(effects)
  if tied > 1 and text_height(verdict, columns) > max(rows - heights.sum(), verdict_rows) {
    verdict = "{tied} groups tie for giving up the most."
  }

  shown = count_that_fit(heights, rows - text_height(verdict, columns))
  for loss in losses.first_items(shown) {
    labeled(loss.group, columns, for_loss(loss, bar_columns(columns)))
  }

  if shown < losses.size { ui.label("and {losses.size - shown} more in the comparison") }
  ui.text(verdict, style: Style { color: :yellow })
}

// Unless they all fit, this leaves a row for saying so.
fn count_that_fit(heights: [Int], rows: Int) -> Size {
  if heights.sum() <= rows { return heights.size }
  var count = 0
  while count < heights.size and heights[..=count].sum() < rows { count += 1 }
  count
}

fn heading(title: Str) { ui.label(title, style: Style { bold: true }) }

fn name_columns(columns: Size) -> Size { columns * 2 / 5 }

fn bar_columns(columns: Size) -> Size { columns - name_columns(columns) }

fn fits_beside_bar(name: Str, columns: Size) -> Bool {
  tui.display_width(name) < name_columns(columns)
}

// A name that doesn't fit beside its bar goes above it, since two that were cut could look the
// same.
fn labeled(name: Str, columns: Size, take runs: List<Run>) {
  if fits_beside_bar(name, columns) {
    runs.insert(0, Run { text: name + " ".repeat(name_columns(columns) - tui.display_width(name)) })
  } else {
    ui.text(name)
    runs.insert(0, Run { text: " ".repeat(name_columns(columns)) })
  }

  ui.styled_text(runs, wraps: false)
}

fn labeled_height(name: Str, columns: Size) -> Int {
  if fits_beside_bar(name, columns) { 1 } else { text_height(name, columns) + 1 }
}

fn text_height(text: Str, columns: Size) -> Size { tui.wrap([Run { text }], columns).size }

pub fn for_cover(cover: Cover, columns: Size) -> List<Run> {
  if cover.total == 0 { return [Run { text: "none on the map" }] }
  bar(cover.fully_protected, cover.protected, cover.total, :green, columns)
}

pub fn for_loss(loss: Loss, columns: Size) -> List<Run> {
  color: Color = if loss.stranded_months.is_empty() { :yellow } else { :red }
  bar(loss.lost_grams, loss.lost_grams, loss.usual_grams, color, columns)
}

// The bar is solid as far as `solid`, and shaded from there to `part`.
fn bar(solid: Int, part: Int, whole: Int, color: Color, columns: Size) -> List<Run> {
  length = max(columns - percent_columns, 2)
  solid_end = share.scaled(solid, whole, length)
  end = share.scaled(part, whole, length)
  [
    Run { text: "█".repeat(solid_end) + "▒".repeat(end - solid_end), style: Style { color } },
    Run { text: "·".repeat(length - end), style: Style { dim: true } },
    Run { text: share.percent(part, whole).text().pad_start(percent_columns) },
  ]
}
