// Pieces that several screens share.
import extra/term_ui as ui
import extra/tui { Run, Style }

pub const heading_style = Style { bold: true }

pub fn heading(title: Str) { ui.label(title, style: heading_style) }

// Returns the rows that `ui.text` takes for this text.
pub fn text_height(text: Str, columns: Size) -> Size { tui.wrap([Run { text }], columns).size }

// Shows a row of figures, after `name_columns` for its name. A name that doesn't fit there goes
// above the figures, since two that were cut could look the same.
pub fn labeled_row(name: Str, name_columns: Size, take figures: List<Run>) {
  if goes_above(name, name_columns) {
    ui.text(name)
    figures.insert(0, Run { text: " ".repeat(name_columns) })
  } else {
    figures.insert(0, Run { text: name + " ".repeat(name_columns - tui.display_width(name)) })
  }

  ui.styled_text(figures, wraps: false)
}

pub fn labeled_row_height(name: Str, name_columns: Size, columns: Size) -> Int {
  if goes_above(name, name_columns) { text_height(name, columns) + 1 } else { 1 }
}

// Beside its figures, a name needs a space after it.
fn goes_above(name: Str, name_columns: Size) -> Bool {
  not name.is_empty() and tui.display_width(name) >= name_columns
}

// Shows a question and what's typed in answer, and returns true at Enter. The input keeps its
// cursor under `name`.
pub fn prompt(name: Str, question: Str, edit typed: Text) -> Bool {
  var is_entered = false
  ui.row(() => {
    ui.label(question)
    is_entered = ui.text_input(name, edit typed)
  })

  is_entered
}
