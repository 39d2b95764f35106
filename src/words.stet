// A proposal in sentences, for reading aloud.
import ./calendar { Month }
import ./chart { Chart }
import ./closure { Closure }
import ./hardship
import ./impact { Cover, Impact, Loss }
import ./limit { Limit }
import ./meeting { Assessed }
import ./share
import ./sight { Edge, Square }

// All that's said of a proposal, as paragraphs of lines. The first paragraph is its heading.
pub fn describe_proposal(chart: Chart, entry: Assessed, limit_if_any: Limit?) -> List<List<Text>> {
  claim result.size >= entry.proposal.closures.size + 2
  claim result[0].size == 1 and result[0][0].starts_with(entry.proposal.name)
  claim every at, area in entry.proposal.closures {
    result[at + 1] == describe_closure(chart, at + 1, area)
  }

  claim result[entry.proposal.closures.size + 1] == describe_impact(entry.impact)
  claim if limit_if_any is some(limit) {
    result[result.size - 1] == describe_limit(entry.impact, limit)
  }

  closures = entry.proposal.closures
  var paragraphs: List<List<Text>> = [
    ["{entry.proposal.name} has {closures.size.with_noun("closure", "closures")}."],
  ]
  for at, area in closures { paragraphs.push(describe_closure(chart, at + 1, area)) }
  paragraphs.push(describe_impact(entry.impact))

  worst_months = describe_worst_months(entry.impact)
  if not worst_months.is_empty() { paragraphs.push(worst_months) }
  if limit_if_any is some(limit) { paragraphs.push(describe_limit(entry.impact, limit)) }
  paragraphs
}

// Joins items as in "a, b and c".
pub fn list(items: [Text]) -> Text {
  claim every item in items { result.contains(item) }

  last = items.last() else return ""
  if items.size == 1 { last } else { "{items[..items.size - 1].join(", ")} and {last}" }
}

pub fn side(edge: Edge) -> Text {
  claim result.starts_with("{edge.closed_side().title} of ")
  claim result.contains(edge.from.name) and result.contains(edge.to.name)

  "{edge.closed_side().title} of the sight line through {edge.from.name} and {edge.to.name}"
}

pub fn months(chosen: [Month]) -> Text {
  if calendar.is_whole_year(chosen) { return "all year" }

  list(calendar.seasons(chosen).map(season => {
    if season.first == season.last { return "in {season.first.title}" }
    "from the start of {season.first.title} to the end of {season.last.title}"
  }))
}

pub fn gear(chart: Chart, banned: [Text]) -> Text {
  claim if banned.size > 0 and every name in chart.gear { banned.has(name) } {
    result == "all gear"
  } else {
    every name in banned { result.contains(name) }
  }

  if banned.is_empty() { return "no gear" }
  if chart.gear.all(name => banned.has(name)) { "all gear" } else { list(banned) }
}

// Returns a line for each edge, between an opening line and the terms.
pub fn describe_closure(chart: Chart, number: Int, area: Closure) -> List<Text> {
  claim result.size >= area.edges.size + 2
  claim every at, edge in area.edges { result[at + 1].contains(side(edge)) }
  claim if area.months.size > 0 and area.gear.size > 0 {
    result[result.size - 1].contains(gear(chart, area.gear))
      and result[result.size - 1].contains(months(area.months))
  }

  var lines: List<Text> = ["Closure {number} is all the water that lies"]
  for at, edge in area.edges {
    lines.push("  {side(edge)}{if at + 1 < area.edges.size { ", and" } else { "." }}")
  }

  if chart.sea().any(square => is_on_border(chart, square) and area.contains(square)) {
    lines.push("It runs out to the edge of the map.")
  }

  lines.push(terms(chart, area))
  lines
}

fn is_on_border(chart: Chart, square: Square) -> Bool {
  [0, chart.columns() - 1].has(square.column) or [0, chart.rows() - 1].has(square.row)
}

fn terms(chart: Chart, area: Closure) -> Text {
  if area.months.is_empty() { return "It covers no months, so it closes nothing." }
  if area.gear.is_empty() { return "It covers no gear, so it closes nothing." }
  "It is closed to {gear(chart, area.gear)} {months(area.months)}."
}

pub fn describe_impact(effects: Impact) -> List<Text> {
  // A sheet has no banner, so this is all that names a stranded group there.
  claim every loss in effects.losses {
    if loss.stranded_months.size > 0 {
      result.has("{loss.group} would have nowhere to fish {months(loss.stranded_months)}.")
    }
  }

  var lines: List<Text> = [
    protection("reef", effects.reef),
    protection("seagrass", effects.seagrass),
  ]
  lines.append(effects.ranked_losses().map(loss => cost(loss)))
  lines.push(verdict(effects))
  for loss in effects.stranded() {
    lines.push("{loss.group} would have nowhere to fish {months(loss.stranded_months)}.")
  }

  lines
}

fn protection(habitat: Str, cover: Cover) -> Text {
  if cover.total == 0 { return "The map has no {habitat}." }
  at_all = share.percent(cover.protected, cover.total)
  fully = share.percent(cover.fully_protected, cover.total)
  "{at_all} of the {habitat} is under a closure, and {fully} is closed all year to all gear."
}

fn cost(loss: Loss) -> Text {
  if loss.lost_grams == 0 { return "{loss.group} would give up nothing." }
  weight = if loss.lost_grams < 1000 {
    "less than 1"
  } else {
    "about {((loss.lost_grams + 500) / 1000).with_commas()}"
  }

  "{loss.group} would give up {loss.percent()} of their catch, or {weight} kg a year."
}

pub fn verdict(effects: Impact) -> Text {
  claim every loss in effects.hardest_hit() { result.contains(loss.group) }

  names = effects.hardest_hit().map(loss => loss.group)
  if names.is_empty() {
    "Nobody gives up any catch."
  } else {
    "{list(names)} would give up the most."
  }
}

// Returns a sentence for each group that loses anything.
pub fn describe_worst_months(effects: Impact) -> List<Text> {
  hardship.ranked(effects).filter(loss => loss.lost_grams > 0).map(loss => at_worst(loss))
}

fn at_worst(loss: Loss) -> Text {
  season = months(hardship.worst_months(loss))
  "At worst, {loss.group} would give up {hardship.worst_figure(loss)} of a month's catch, {season}."
}

pub fn describe_limit(effects: Impact, limit: Limit) -> List<Text> {
  claim every loss in effects.losses {
    if hardship.is_ever_over(loss, limit) { result.has(over_the_limit(loss, limit)) }
  }

  // Nobody else is named.
  claim if any loss in effects.losses { hardship.is_ever_over(loss, limit) } {
    every line in result {
      any loss in effects.losses {
        hardship.is_ever_over(loss, limit) and line == over_the_limit(loss, limit)
      }
    }
  } else {
    result == ["Nobody would be over the limit of {limit}% in any month."]
  }

  over = hardship.groups_over(effects, limit)
  if over.is_empty() {
    return ["Nobody would be over the limit of {limit}% in any month."]
  }

  over.map(loss => over_the_limit(loss, limit))
}

fn over_the_limit(loss: Loss, limit: Limit) -> Text {
  claim result.starts_with(loss.group)
    and result.contains(months(hardship.months_over(loss, limit)))

  "{loss.group} would be over the limit of {limit}% {months(hardship.months_over(loss, limit))}."
}
