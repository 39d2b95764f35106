// What the facilitator has to be told about the saved proposals before the meeting begins.
import ./chart { Chart }
import ./closure { Proposal }
import ./sight { Landmark }
import ./survey { Survey }

pub type Reason = moved_landmark(Text) | new_gear(Text)

// A proposal goes by its position, since a saved name may be blank or repeated.
pub data Concern { position: Size, reasons: List<Reason> }

pub fn find(chart: Chart, at_last_save: Survey, proposals: [Proposal]) -> List<Concern> {
  var found = List<Concern>()
  for position, proposal in proposals {
    reasons = reasons_for(chart, at_last_save, proposal)
    if not reasons.is_empty() { found.push(Concern { position, reasons }) }
  }

  found
}

fn reasons_for(chart: Chart, at_last_save: Survey, proposal: Proposal) -> List<Reason> {
  moved_landmarks(chart, at_last_save, proposal).map(mark => Reason.moved_landmark(mark.name))
    + new_gear(chart, at_last_save, proposal).map(name => Reason.new_gear(name))
}

fn moved_landmarks(chart: Chart, at_last_save: Survey, proposal: Proposal) -> List<Landmark> {
  chart.landmarks.filter(mark => {
    at_last_save.has_elsewhere(mark) and proposal.closures.any(area => area.uses(mark))
  })
}

fn new_gear(chart: Chart, at_last_save: Survey, proposal: Proposal) -> List<Text> {
  chart.gear.filter(name => {
    not at_last_save.gear.has(name) and proposal.closures.any(area => area.gear.has(name))
  })
}

pub fn Reason.sentence(self) -> Text {
  match self {
    :moved_landmark(name) => "A landmark of its edges has moved: {name}."
    :new_gear(name) => "It now covers a new kind of gear: {name}."
  }
}
