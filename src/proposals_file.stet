// Proposals as JSON. Landmarks and gear are saved by name, so a corrected map can still be used
// with them, and no figures are saved, so none can go stale.
import json { Json }
import ./calendar { Month }
import ./chart { Chart }
import ./closure { Closure, Proposal }
import ./limit { Limit }
import ./sight { Edge, Landmark }
import ./survey { Survey }
import ./work { Work }

// Older files have no `map` and no `limit`.
data SavedFile { proposals: List<SavedProposal>, map: Survey? = none, limit: Limit? = none }
data SavedProposal { name: Text, closures: List<SavedClosure> }
data SavedClosure { edges: List<SavedEdge>, months: List<Month>, gear: List<Text> }

// As in an Edge, the right-hand side is closed, looking from `from` toward `to`.
data SavedEdge { from: Text, to: Text }

SavedFile is Json { is_saved = true }

// The work as it lies on today's map, and the map as it was.
pub data Contents { work: Work, at_last_save: Survey }

pub data Unreadable { message: Text }

pub fn encode(chart: Chart, work: Work) -> Text {
  proposals = work.proposals.map(proposal => SavedProposal {
    name: proposal.name,
    closures: proposal.closures.map(area => SavedClosure {
      edges: area.edges.map(edge => SavedEdge { from: edge.from.name, to: edge.to.name }),
      months: area.months,
      gear: area.gear,
    }),
  })

  saved = SavedFile { proposals, map: survey.of(chart), limit: work.limit }
  json.pretty(json.encode(saved)) + "\n"
}

// Anything that doesn't fit the map is refused, since dropping it would change what was proposed.
pub fn decode(chart: Chart, contents: [u8]) -> Contents {
  saved = json.decode_saved<SavedFile>(contents) catch e { fail Unreadable { message: "{e}" } }

  // A file that doesn't say what the map was is taken to have been saved with today's.
  at_last_save = saved.map else survey.of(chart)
  proposals = saved.proposals.map(proposal => {
    closures = proposal.closures.map(area => restore_closure(chart, at_last_save, area)) catch e {
      fail Unreadable { message: "{proposal.name}: {e.message}" }
    }

    Proposal { name: proposal.name, closures }
  })

  Contents { work: Work { proposals, limit: saved.limit }, at_last_save }
}

fn restore_closure(chart: Chart, at_last_save: Survey, saved: SavedClosure) -> Closure {
  if saved.gear.first_where(name => not chart.gear.has(name)) is some(unknown) {
    fail Unreadable { message: "the map has no gear called `{unknown}`" }
  }

  edges = saved.edges.map(edge => {
    Edge.through(find_landmark(chart, edge.from), find_landmark(chart, edge.to))
      else fail Unreadable { message: "an edge has `{edge.from}` as both of its landmarks" }
  })

  if edges.is_empty() { fail Unreadable { message: "a closure has no edges" } }
  Closure {
    edges,
    months: Month.all.filter(month => saved.months.has(month)),
    gear: at_last_save.gear_today(chart, saved.gear),
  }
}

fn find_landmark(chart: Chart, name: Str) -> Landmark {
  chart.landmarks.first_where(landmark => landmark.name == name)
    else fail Unreadable { message: "the map has no landmark called `{name}`" }
}
