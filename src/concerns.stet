// What the facilitator has to be told of the groups and the proposals before the meeting begins.
import ./chart { Chart }
import ./closure { Proposal }
import ./meeting { Assessed }
import ./survey { Survey }

pub type Reason = moved_landmark(Text) | new_gear(Text) | no_room(closure: Size)

// A proposal goes by its position, since a saved name may be blank or repeated.
pub data Concern { position: Size, reasons: List<Reason> }

pub fn find(chart: Chart, at_last_save: Survey, proposals: [Proposal]) -> List<Concern> {
  claim every at, proposal in proposals {
    if reasons_for(chart, at_last_save, proposal).size > 0 {
      any concern in result { concern.position == at }
    }
  }

  claim every concern in result {
    concern.position < proposals.size
      and concern.reasons.size > 0
      and concern.reasons == reasons_for(chart, at_last_save, proposals[concern.position])
  }

  var found = List<Concern>()
  for position, proposal in proposals {
    reasons = reasons_for(chart, at_last_save, proposal)
    if not reasons.is_empty() { found.push(Concern { position, reasons }) }
  }

  found
}

fn reasons_for(chart: Chart, at_last_save: Survey, proposal: Proposal) -> List<Reason> {
  // No edge follows a landmark, and no gear is taken in, without a reason that names it.
  claim every area in proposal.closures {
    every edge in area.edges {
      every mark in chart.landmarks {
        if (mark == edge.from or mark == edge.to) and at_last_save.has_elsewhere(mark) {
          result.has(:moved_landmark(mark.name))
        }
      }
    }
  }

  claim every area in proposal.closures {
    every name in chart.gear {
      if area.gear.has(name) and not at_last_save.gear.has(name) { result.has(:new_gear(name)) }
    }
  }

  claim every at, area in proposal.closures {
    result.has(:no_room(at)) == not area.has_water(chart.sea())
  }

  var reasons = List<Reason>()
  for mark in chart.landmarks {
    if at_last_save.has_elsewhere(mark) and proposal.closures.any(area => area.uses(mark)) {
      reasons.push(:moved_landmark(mark.name))
    }
  }

  for name in chart.gear {
    if not at_last_save.gear.has(name) and proposal.closures.any(area => area.gear.has(name)) {
      reasons.push(:new_gear(name))
    }
  }

  sea = chart.sea()
  for at, area in proposal.closures {
    if not area.has_water(sea) { reasons.push(:no_room(at)) }
  }

  reasons
}

pub fn Concern.heading(self, entries: [Frozen<Assessed>]) -> Text {
  "{entries[@position].proposal.name} ({@position + 1} of {entries.size})"
}

pub fn Reason.sentence(self) -> Text {
  match self {
    :moved_landmark(name) => "A landmark of its edges has moved: {name}."
    :new_gear(name) => "It now covers a new kind of gear: {name}."
    :no_room(at) => "Closure {at + 1} has no room for a boat. Mend its edges, or remove it."
  }
}

pub fn gone_sentence(group: Str) -> Text { "A group is no longer on the map: {group}." }
