// Every proposal's words as plain text, to pin up and take home.
import extra/tui
import ./meeting { Meeting }
import ./words

const tab_columns = 8

// What starts a new row on the screen, besides a newline. The first is one break, and not two.
const other_line_breaks = ["\r\n", "\r", "\x0b", "\x0c", "\u{85}", "\u{2028}", "\u{2029}"]

pub fn text(meeting: Meeting) -> Text {
  claim result.starts_with("{plain(meeting.chart.title)}\n")

  // No proposal is left out, nor any paragraph of one.
  claim every entry in meeting.entries() {
    every lines in words.describe_proposal(meeting.chart, entry, meeting.limit()) {
      result.contains(block(lines))
    }
  }

  "{plain(meeting.chart.title)}\n" + paragraphs(meeting).map(lines => block(lines)).join("")
}

fn paragraphs(meeting: Meeting) -> List<List<Text>> {
  meeting.entries().flat_map(entry => {
    words.describe_proposal(meeting.chart, entry, meeting.limit())
  })
}

// One paragraph, with the blank line that comes before it.
fn block(lines: [Text]) -> Text {
  claim every line in lines {
    if is_ordinary(line) { result.contains("{line}\n") }
  }

  "\n" + lines.map(line => "{rows(line)}\n").join("")
}

// Only a line break in a name makes more than one row of a line.
fn rows(line: Str) -> Text {
  claim if is_ordinary(line) { result == line }

  if not line.chars.any(symbol => symbol.is_unsafe_to_print()) { return line }
  var unified: Text = line
  for line_break in other_line_breaks { unified = unified.replace(line_break, "\n") }
  unified.split('\n').map(row => plain(row)).join("\n")
}

// A name in a file can hold anything, and a printer or a terminal would act on a control character.
// So this returns a row as the screen draws it.
fn plain(row: Str) -> Text {
  claim is_ordinary(result)
  claim if is_ordinary(row) { result == row }

  var drawn = ""
  for symbol in row.chars {
    invariant if is_ordinary(row) { drawn + _rest == row and is_ordinary(_rest) }

    if not symbol.is_unsafe_to_print() {
      drawn.push_char(symbol)
    } else if symbol == '\t' {
      drawn.add(" ".repeat(tab_columns - tui.display_width(drawn) % tab_columns))
    } else if not sets_direction(symbol) {
      drawn.push('?')
    }
  }

  drawn
}

spec fn is_ordinary(row: Str) -> Bool {
  every symbol in row.chars { not symbol.is_unsafe_to_print() }
}

fn sets_direction(symbol: Char) -> Bool {
  symbol is '\u{61c}' | '\u{200e}' | '\u{200f}' | '\u{202a}'..='\u{202e}' | '\u{2066}'..='\u{2069}'
}
