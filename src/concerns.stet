// What the facilitator has to be told about the saved proposals before the meeting begins.
import ./chart { Chart }
import ./closure { Proposal }
import ./survey { Survey }

pub type Reason = new_gear(Text)

// A proposal goes by its position, since a saved name may be blank or repeated.
pub data Concern { position: Size, reasons: List<Reason> }

pub fn find(chart: Chart, at_last_save: Survey, proposals: [Proposal]) -> List<Concern> {
  var found = List<Concern>()
  for position, proposal in proposals {
    reasons = reasons_for(chart, at_last_save, proposal)
    if not reasons.is_empty() { found.push(Concern { position, reasons }) }
  }

  found
}

fn reasons_for(chart: Chart, at_last_save: Survey, proposal: Proposal) -> List<Reason> {
  new_gear(chart, at_last_save, proposal).map(name => Reason.new_gear(name))
}

fn new_gear(chart: Chart, at_last_save: Survey, proposal: Proposal) -> List<Text> {
  chart.gear.filter(name => {
    not at_last_save.gear.has(name) and proposal.closures.any(area => area.gear.has(name))
  })
}

pub fn Reason.sentence(self) -> Text {
  match self {
    :new_gear(name) => "It now covers a new kind of gear: {name}."
  }
}
