// Proposals side by side, each with its bars and its boundaries.
import extra/term_ui as ui
import extra/tui { Style }
import ./bars
import ./hardship
import ./limit_row
import ./meeting { Assessed, Meeting }
import ./widgets { heading, heading_style }
import ./words

const label_columns = 14
const min_proposal_columns = 19
const gap = 2
const figure_columns = 4

// The names don't scroll, so they have to leave room for the rest.
const max_name_rows = 5

// Returns the range of proposals that fits on the screen and includes the current one. A short last
// page is filled with the proposals just before it.
fn page(meeting: Meeting, columns: Size) -> (Size, Size) {
  claim result.0 <= meeting.position() < result.1 <= meeting.entries().size

  size = max((columns - label_columns - 1) / (min_proposal_columns + gap), 1)
  end = min(meeting.position() / size * size + size, meeting.entries().size)
  (max(end - size, 0), end)
}

pub fn visible(meeting: Meeting, columns: Size) -> List<Frozen<Assessed>> {
  claim any entry in result { identical(entry, meeting.current()) }

  // A proposal is left out only if there's no room for another column.
  claim result.size == meeting.entries().size
    or label_columns + (result.size + 1) * (gap + min_proposal_columns) >= columns

  (first, end) = page(meeting, columns)
  meeting.entries()[first..end]
}

pub fn show(meeting: Meeting, columns: Size) {
  entries = visible(meeting, columns)
  selected = meeting.position() - page(meeting, columns).0

  // One column is left for the scroll bar.
  width = max((columns - label_columns - 1) / entries.size - gap, 0)
  line("", entries.size, width, at => {
    ui.column(height: :at_most(max_name_rows), () => {
      ui.text(entries[at].proposal.name, style: Style { ..heading_style, reverse: at == selected })
    })
  })

  ui.scroll("comparison", () => {
    heading("Habitat protected (█ all year, all gear  ▒ in part)")
    line("Reef", entries.size, width, at => {
      ui.styled_text(bars.for_cover(entries[at].impact.reef, width), wraps: false)
    })

    line("Seagrass", entries.size, width, at => {
      ui.styled_text(bars.for_cover(entries[at].impact.seagrass, width), wraps: false)
    })

    heading("Share of catch displaced")
    for number, group in meeting.chart.groups {
      line(group.name, entries.size, width, at => {
        ui.styled_text(bars.for_loss(entries[at].impact.losses[number], width), wraps: false)
      })
    }

    line("", entries.size, width, at => {
      ui.text(words.verdict(entries[at].impact), style: Style { color: :yellow })
    })

    // This comes before the worst figures, so that a small screen has it without scrolling.
    if meeting.limit() is some(limit) {
      line("", entries.size, width, at => limit_row.show_in_full(entries[at].impact, limit))
    }

    heading("Share displaced in the worst month")
    for number, group in meeting.chart.groups {
      line(group.name, entries.size, width, at => {
        figure = hardship.worst_figure(entries[at].impact.losses[number])
        ui.label(figure.text().pad_start(figure_columns))
      })
    }

    ui.label("")
    line("Boundaries", entries.size, width, at => {
      for number, area in entries[at].proposal.closures {
        ui.text(
          words.describe_closure(meeting.chart, number + 1, area).map(text => text.trim()).join(" ")
        )
        ui.label("")
      }
    })
  })
}

fn line(label: Str, count: Size, width: Size, cell: fn(Size)) {
  ui.row(gap: gap, () => {
    ui.text(label, width: :fixed(label_columns))
    for at in 0..count { ui.column(width: :fixed(width), () => cell(at)) }
  })
}
