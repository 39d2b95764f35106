// Every proposal's words as plain text, to pin up and take home.
import ./meeting { Meeting }
import ./words

pub fn text(meeting: Meeting) -> Text {
  "{meeting.chart.title}\n" + paragraphs(meeting).map(lines => "\n{lines.join("\n")}\n").join("")
}

fn paragraphs(meeting: Meeting) -> List<List<Text>> {
  meeting.entries().flat_map(entry => {
    words.describe_proposal(meeting.chart, entry, meeting.limit())
  })
}
