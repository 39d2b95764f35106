// The screens that are only text: the opening notice, a proposal to read aloud, and the keys.
import extra/term_ui as ui
import extra/tui { Style }
import ./chart { Chart }
import ./limit { Limit }
import ./meeting { Assessed }
import ./notice { Paragraph }
import ./widgets { heading_style }
import ./words

const warning_style = Style { color: :yellow, bold: true }

const help_text = """
  Closures
    n          Draw a new closure
    e          Add an edge to the selected closure
    m          Move the selected edge
    Backspace  Remove the selected edge
    t          Set the months and the gear
    x          Remove the selected closure
    Tab, ↑ ↓   Select a closure, or one of its edges
  Proposals
    p, d       Start a blank proposal, or a copy of this one
    r, X       Rename this proposal, or remove it
    ← →        Turn to another proposal
    c          Compare the proposals side by side
    w          Show this proposal in words, to read aloud
    h          Show this proposal month by month, to find the hardest months
  At the table
    l          Set or remove the limit on what anyone may lose in a month
    g          Show the next group's grounds on the map
    s          Show the next month on the map. The bars stay on the whole year
    u          Undo the last change
    q          Quit
  """

pub fn help() { ui.scroll("help", () => ui.text(help_text)) }

pub fn opening_notice(paragraphs: [Paragraph]) {
  ui.scroll("notice", () => ui.column(gap: 1, padding: (1, 1), () => {
    for paragraph in paragraphs {
      match paragraph {
        :groups_gone(sentences) => ui.text(sentences.join("\n"), style: warning_style)
        :advice(sentence) => ui.text(sentence, style: warning_style)
        :proposal(heading, sentences) => ui.column(() => {
          ui.text(heading, style: heading_style)
          for sentence in sentences { ui.text("  {sentence}") }
        })
      }
    }
  }))
}

pub fn read_aloud(chart: Chart, entry: Assessed, limit: Limit?) {
  // Each proposal has its own name here, so that the next one is read from its top.
  ui.scroll("words of {entry.proposal.name}", () => ui.column(gap: 1, padding: (1, 1), () => {
    for at, paragraph in words.describe_proposal(chart, entry, limit) {
      ui.text(paragraph.join("\n"), style: if at == 0 { heading_style } else { Style {} })
    }
  }))
}
