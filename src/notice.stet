// The opening notice: what she has to be told of the groups and the proposals before the meeting.
import ./chart { Chart }
import ./closure { Proposal }
import ./meeting { Meeting }
import ./survey { Survey }

pub type Reason = moved_landmark(Text) | new_gear(Text) | no_room(closure: Size)

// A proposal goes by its position, since a saved name may be blank or repeated.
pub data Concern { position: Size, reasons: List<Reason> }

pub data Notice { groups_gone: List<Text>, concerns: List<Concern> }

// The screen and `--print` each have their own way to lay these out.
pub type Paragraph =
  | groups_gone(sentences: List<Text>)
  | advice(Text)
  | proposal(heading: Text, sentences: List<Text>)

pub fn Notice.new(meeting: Meeting, at_last_save: Survey) -> Notice {
  claim result.groups_gone == at_last_save.groups_gone(meeting.chart)
  claim result.concerns == find(meeting.chart, at_last_save, meeting.proposals())

  Notice {
    groups_gone: at_last_save.groups_gone(meeting.chart),
    concerns: find(meeting.chart, at_last_save, meeting.proposals()),
  }
}

pub fn Notice.is_empty(self) -> Bool { @groups_gone.is_empty() and @concerns.is_empty() }

// Returns all that the notice says, in the order that it's said.
pub fn Notice.paragraphs(self, meeting: Meeting) -> List<Paragraph> {
  var said = List<Paragraph>()
  if not @groups_gone.is_empty() {
    said.push(:groups_gone(@groups_gone.map(name => "A group is no longer on the map: {name}.")))
  }

  if not @concerns.is_empty() {
    said.push(:advice("Check these proposals before you read them out."))
  }

  for concern in @concerns {
    said.push(:proposal(concern.heading(meeting), concern.reasons.map(reason => reason.sentence())))
  }

  said
}

fn find(chart: Chart, at_last_save: Survey, proposals: [Proposal]) -> List<Concern> {
  claim every at, proposal in proposals {
    if reasons_for(chart, at_last_save, proposal).size > 0 {
      any concern in result { concern.position == at }
    }
  }

  claim every concern in result {
    concern.position < proposals.size
      and concern.reasons.size > 0
      and concern.reasons == reasons_for(chart, at_last_save, proposals[concern.position])
  }

  var found = List<Concern>()
  for position, proposal in proposals {
    reasons = reasons_for(chart, at_last_save, proposal)
    if not reasons.is_empty() { found.push(Concern { position, reasons }) }
  }

  found
}

fn reasons_for(chart: Chart, at_last_save: Survey, proposal: Proposal) -> List<Reason> {
  // No edge follows a landmark, and no gear is taken in, without a reason that names it.
  claim every area in proposal.closures {
    every edge in area.edges {
      every mark in chart.landmarks {
        if (mark == edge.from or mark == edge.to) and at_last_save.has_elsewhere(mark) {
          result.has(:moved_landmark(mark.name))
        }
      }
    }
  }

  claim every area in proposal.closures {
    every name in chart.gear {
      if area.gear.has(name) and not at_last_save.gear.has(name) { result.has(:new_gear(name)) }
    }
  }

  claim every at, area in proposal.closures {
    result.has(:no_room(at)) == not area.has_water(chart.sea())
  }

  var reasons = List<Reason>()
  for mark in chart.landmarks {
    if at_last_save.has_elsewhere(mark) and proposal.closures.any(area => area.uses(mark)) {
      reasons.push(:moved_landmark(mark.name))
    }
  }

  for name in chart.gear {
    if not at_last_save.gear.has(name) and proposal.closures.any(area => area.gear.has(name)) {
      reasons.push(:new_gear(name))
    }
  }

  sea = chart.sea()
  for at, area in proposal.closures {
    if not area.has_water(sea) { reasons.push(:no_room(at)) }
  }

  reasons
}

fn Concern.heading(self, meeting: Meeting) -> Text {
  entries = meeting.entries()
  "{entries[@position].proposal.name} ({@position + 1} of {entries.size})"
}

fn Reason.sentence(self) -> Text {
  match self {
    :moved_landmark(name) => "A landmark of its edges has moved: {name}."
    :new_gear(name) => "It now covers a new kind of gear: {name}."
    :no_room(at) => "Closure {at + 1} has no room for a boat. Mend its edges, or remove it."
  }
}
