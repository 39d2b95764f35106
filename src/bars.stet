// Bars for habitat protected and catch displaced.
import extra/term_ui as ui
import extra/tui { Color, Run, Style }
import ./impact { Cover, Impact, Loss }
import ./share
import ./widgets { heading, text_height }
import ./words

// Room for a space and ">99%".
const percent_columns = 5

// The row that counts the groups' bars that are left out.
pub const count_rows = 1

const heading_rows = 1

// Where rows are short, a verdict that's longer than this counts the tied groups in place of naming
// them.
const verdict_rows = 3

// From top to bottom. Where rows are short, the last ones go first.
type HabitatPart = heading_and_reef | seagrass | key | blank_row

// What there's room for, from top to bottom. If some of the groups have no bar, their count follows
// the bars.
data Layout {
  habitat: List<HabitatPart> = [],
  has_groups_heading: Bool = false,
  bars: Size = 0,
  verdict: Text? = none,
}

pub fn show(effects: Impact, columns: Size, rows: Size) {
  // The groups are ranked, so it's those that lose least that are left out.
  losses = effects.ranked_losses()
  layout =
    share_out(effects, losses.map(loss => labeled_height(loss.group, columns)), columns, rows)

  for part in layout.habitat { part.show(effects, columns) }
  if layout.has_groups_heading { heading("Share of catch displaced") }
  for loss in losses[..layout.bars] {
    labeled(loss.group, columns, for_loss(loss, bar_columns(columns)))
  }

  left_out = losses.size - layout.bars
  if left_out > 0 { ui.label("and {left_out} more in the comparison") }
  if layout.verdict is some(verdict) { ui.text(verdict, style: Style { color: :yellow }) }
}

// Rows go first to the count, then to the verdict, the groups' heading and the habitat, and last to
// the groups' bars. Of the three in between, none is shown without those before it.
fn share_out(effects: Impact, bar_heights: [Int], columns: Size, rows: Size) -> Layout {
  kept_for_count = if bar_heights.is_empty() { 0 } else { count_rows }
  var layout = Layout {}, free = rows - kept_for_count

  // A long verdict may have any rows that nothing else wants.
  wanted = HabitatPart.all.sum(part => part.height(columns)) + heading_rows + bar_heights.sum()
  verdict = choose_verdict(effects, columns, min(free, max(rows - wanted, verdict_rows)))

  // Part of a verdict could mislead, so it's whole or it's left out.
  if spend(edit free, text_height(verdict, columns)) {
    layout.verdict = verdict
    layout.has_groups_heading = spend(edit free, heading_rows)
  }

  if layout.has_groups_heading {
    for part in HabitatPart.all {
      if not spend(edit free, part.height(columns)) { break }
      layout.habitat.push(part)
    }
  }

  // If its row lets every bar be shown, there's nothing to count.
  if bar_heights.sum() <= free + kept_for_count { free += kept_for_count }
  for height in bar_heights {
    if not spend(edit free, height) { break }
    layout.bars += 1
  }

  layout
}

// Takes the rows out of those that are free, or returns false if there aren't enough.
fn spend(edit free: Int, rows: Int) -> Bool {
  if rows > free { return false }
  free -= rows
  true
}

// Counts the groups that tie, if naming them would take more than `rows`.
fn choose_verdict(effects: Impact, columns: Size, rows: Int) -> Text {
  named = words.verdict(effects)
  tied = effects.hardest_hit().size
  if tied <= 1 or text_height(named, columns) <= rows { return named }
  "{tied} groups tie for giving up the most."
}

fn HabitatPart.height(self, columns: Size) -> Int {
  match self {
    :heading_and_reef => heading_rows + labeled_height("Reef", columns)
    :seagrass => labeled_height("Seagrass", columns)
    :key | :blank_row => 1
  }
}

fn HabitatPart.show(self, effects: Impact, columns: Size) {
  match self {
    :heading_and_reef => {
      heading("Habitat protected")
      labeled("Reef", columns, for_cover(effects.reef, bar_columns(columns)))
    }
    :seagrass => labeled("Seagrass", columns, for_cover(effects.seagrass, bar_columns(columns)))
    :key => ui.label("█ all year, all gear  ▒ in part", style: Style { dim: true })
    :blank_row => ui.label("")
  }
}

fn name_columns(columns: Size) -> Size { columns * 2 / 5 }

fn bar_columns(columns: Size) -> Size { columns - name_columns(columns) }

fn labeled(name: Str, columns: Size, take runs: List<Run>) {
  widgets.labeled_row(name, name_columns(columns), runs)
}

fn labeled_height(name: Str, columns: Size) -> Int {
  widgets.labeled_row_height(name, name_columns(columns), columns)
}

pub fn for_cover(cover: Cover, columns: Size) -> List<Run> {
  if cover.total == 0 { return [Run { text: "none on the map" }] }
  bar(cover.fully_protected, cover.protected, cover.total, :green, columns)
}

pub fn for_loss(loss: Loss, columns: Size) -> List<Run> {
  color: Color = if loss.stranded_months.is_empty() { :yellow } else { :red }
  bar(loss.lost_grams, loss.lost_grams, loss.usual_grams, color, columns)
}

// The bar is solid as far as `solid`, and shaded from there to `part`.
fn bar(solid: Int, part: Int, whole: Int, color: Color, columns: Size) -> List<Run> {
  length = max(columns - percent_columns, 2)
  solid_end = share.scaled(solid, whole, length)
  end = share.scaled(part, whole, length)
  [
    Run { text: "█".repeat(solid_end) + "▒".repeat(end - solid_end), style: Style { color } },
    Run { text: "·".repeat(length - end), style: Style { dim: true } },
    Run { text: share.percent(part, whole).text().pad_start(percent_columns) },
  ]
}
