// Bars for habitat protected and catch displaced.
import extra/term_ui as ui
import extra/tui { Color, Run, Style }
import ./impact { Cover, Impact, Loss }
import ./share
import ./widgets { heading, text_height }
import ./words

// Room for a space and ">99%".
const percent_columns = 5

// Where rows are short, a verdict that's longer than this counts the tied groups in place of naming
// them.
const verdict_rows = 3

// Where rows are short, they go first to counting the bars that are left out, then to the verdict,
// the groups' heading and the habitat, and last to the groups' bars.
pub fn show(effects: Impact, columns: Size, rows: Size) {
  losses = effects.ranked_losses()
  heights = losses.map(loss => labeled_height(loss.group, columns))
  below_count = rows - min(losses.size, 1)
  unused = rows - habitat_heights(columns).sum() - 1 - heights.sum()
  verdict = choose_verdict(effects, columns, min(below_count, max(unused, verdict_rows)))
  spare = below_count - text_height(verdict, columns)

  // Part of a verdict could mislead, so it's whole or it's left out.
  if spare < 0 { return show_losses(losses, heights, columns, rows) }

  var rows_left = rows - text_height(verdict, columns)
  if spare > 0 {
    rows_left -= show_habitat(effects, columns, spare - 1) + 1
    heading("Share of catch displaced")
  }

  show_losses(losses, heights, columns, rows_left)
  ui.text(verdict, style: Style { color: :yellow })
}

// Counts the groups that tie, if naming them would take more than `rows`.
fn choose_verdict(effects: Impact, columns: Size, rows: Int) -> Text {
  named = words.verdict(effects)
  tied = effects.hardest_hit().size
  if tied <= 1 or text_height(named, columns) <= rows { return named }
  "{tied} groups tie for giving up the most."
}

// The habitat's parts are its heading with the reef, the seagrass, their key and a blank row.
fn habitat_heights(columns: Size) -> List<Int> {
  [1 + labeled_height("Reef", columns), labeled_height("Seagrass", columns), 1, 1]
}

// Shows the first parts, as many as fit, and returns the rows that they take.
fn show_habitat(effects: Impact, columns: Size, rows: Int) -> Int {
  heights = habitat_heights(columns)
  parts = count_that_fit(heights, rows)
  if parts > 0 {
    heading("Habitat protected")
    labeled("Reef", columns, for_cover(effects.reef, bar_columns(columns)))
  }

  if parts > 1 {
    labeled("Seagrass", columns, for_cover(effects.seagrass, bar_columns(columns)))
  }

  if parts > 2 {
    ui.label("█ all year, all gear  ▒ in part", style: Style { dim: true })
  }

  if parts > 3 { ui.label("") }
  heights[..parts].sum()
}

// The groups are ranked, so if they don't all fit, it's those that lose least that are left out.
// Then one of the rows is for saying so.
fn show_losses(losses: [Loss], heights: [Int], columns: Size, rows: Int) {
  shown = if heights.sum() <= rows { losses.size } else { count_that_fit(heights, rows - 1) }
  for loss in losses.first_items(shown) {
    labeled(loss.group, columns, for_loss(loss, bar_columns(columns)))
  }

  if shown < losses.size { ui.label("and {losses.size - shown} more in the comparison") }
}

fn count_that_fit(heights: [Int], rows: Int) -> Size {
  var count = 0
  while count < heights.size and heights[..=count].sum() <= rows { count += 1 }
  count
}

fn name_columns(columns: Size) -> Size { columns * 2 / 5 }

fn bar_columns(columns: Size) -> Size { columns - name_columns(columns) }

fn labeled(name: Str, columns: Size, take runs: List<Run>) {
  widgets.labeled_row(name, name_columns(columns), runs)
}

fn labeled_height(name: Str, columns: Size) -> Int {
  widgets.labeled_row_height(name, name_columns(columns), columns)
}

pub fn for_cover(cover: Cover, columns: Size) -> List<Run> {
  if cover.total == 0 { return [Run { text: "none on the map" }] }
  bar(cover.fully_protected, cover.protected, cover.total, :green, columns)
}

pub fn for_loss(loss: Loss, columns: Size) -> List<Run> {
  color: Color = if loss.stranded_months.is_empty() { :yellow } else { :red }
  bar(loss.lost_grams, loss.lost_grams, loss.usual_grams, color, columns)
}

// The bar is solid as far as `solid`, and shaded from there to `part`.
fn bar(solid: Int, part: Int, whole: Int, color: Color, columns: Size) -> List<Run> {
  length = max(columns - percent_columns, 2)
  solid_end = share.scaled(solid, whole, length)
  end = share.scaled(part, whole, length)
  [
    Run { text: "█".repeat(solid_end) + "▒".repeat(end - solid_end), style: Style { color } },
    Run { text: "·".repeat(length - end), style: Style { dim: true } },
    Run { text: share.percent(part, whole).text().pad_start(percent_columns) },
  ]
}
