// The proposals on the table, each with its impact, the limit that they're held to, and the way
// back through every change.
import unicode
import ./chart { Chart }
import ./closure { Closure, Proposal }
import ./impact { Impact }
import ./limit { Limit }
import ./work { Work }

// Only `new` can make one, so the figures always belong to the proposal.
pub type Assessed { pub readonly proposal: Proposal, pub readonly impact: Impact }

pub fn Assessed.new(chart: Chart, take proposal: Proposal) -> Assessed {
  claim result.proposal == old proposal and is_current(result, chart)

  effects = impact.assess(chart, proposal.closures)
  Assessed { proposal, impact: effects }
}

pub spec fn is_current(entry: Assessed, chart: Chart) -> Bool {
  entry.impact == impact.assess(chart, entry.proposal.closures)
}

type Table { entries: List<Frozen<Assessed>>, at: Size, limit: Limit? } where at < entries.size

pub type Meeting { pub readonly chart: Frozen<Chart>, now: Table, past: List<Frozen<Table>> = [] }
  // No proposal's figures are ever stale, even after an undo.
  claim every entry in @now.entries { is_current(entry, @chart) }
  claim every before in @past {
    every entry in before.entries { is_current(entry, @chart) }
  }

  // Every change to the proposals or the limit can be taken back, and none uses up an earlier way
  // back.
  claim every method except [undo] {
    (identical(@now.entries, old @now.entries)
        and @now.limit == old @now.limit
        and identical(@past, old @past))
      or identical(@past, old @past + [Frozen.of(old @now)])
  }

  // No change to the proposals touches the limit.
  claim every method except [undo, set_limit, change] { @now.limit == old @now.limit }

// There's always a proposal to draw on, so a new meeting begins with a blank one.
pub fn Meeting.new(take chart: Chart, work: Work) -> Meeting {
  claim result.limit() == work.limit
  claim if work.proposals.size > 0 { result.proposals() == work.proposals }

  var entries = work.proposals.map(proposal => Frozen.of(Assessed.new(chart, proposal)))
  if entries.is_empty() { entries.push(blank(chart, "Proposal 1")) }
  Meeting { chart: Frozen.of(chart), now: Table { entries, at: 0, limit: work.limit } }
}

fn blank(chart: Chart, name: Str) -> Frozen<Assessed> {
  Frozen.of(Assessed.new(chart, Proposal { name }))
}

pub fn Meeting.entries(self) -> [Frozen<Assessed>] { @now.entries }

pub fn Meeting.position(self) -> Size { @now.at }

pub fn Meeting.current(self) -> Frozen<Assessed> { @now.entries[@now.at] }

pub fn Meeting.closures(self) -> List<Closure> { @current().proposal.closures }

pub fn Meeting.proposals(self) -> List<Proposal> { @now.entries.map(entry => entry.proposal) }

pub fn Meeting.limit(self) -> Limit? { @now.limit }

pub fn Meeting.work(self) -> Work { Work { proposals: @proposals(), limit: @limit() } }

// Moves to a neighboring proposal, and around from the last to the first.
pub fn Meeting.turn(edit self, step: Int) {
  claim identical(@now.entries, old @now.entries)

  @now.at = (@now.at + step).floor_mod(@now.entries.size)
}

pub fn Meeting.set_closures(edit self, take closures: List<Closure>) {
  claim only_revises_current(old self, self)
  claim @current().proposal
    == Proposal { name: (old self).current().proposal.name, closures: old closures }

  @revise(Proposal { name: @current().proposal.name, closures })
}

// Returns false if the name is blank or is another proposal's.
pub fn Meeting.rename(edit self, typed: Str) -> Bool {
  claim only_revises_current(old self, self) and @closures() == (old self).closures()
  claim if result {
    @current().proposal.name == unicode.trim(typed)
  } else {
    identical(self, old self)
  }

  // A name is refused only if it's blank or another proposal has it.
  claim result or unicode.trim(typed).is_empty() or any at, entry in @now.entries {
    at != @now.at and entry.proposal.name == unicode.trim(typed)
  }

  name = unicode.trim(typed)
  if name == @current().proposal.name { return true }
  if name.is_empty() or @has_name(name) { return false }
  @revise(Proposal { name, closures: @closures() })
  true
}

// Adds a proposal at the end, and turns to it.
pub fn Meeting.add(edit self, take closures: List<Closure>) {
  claim identical(@now.entries, old @now.entries + [@current()]) and @closures() == old closures

  var entries = @now.entries
  entries.push(Frozen.of(Assessed.new(@chart, Proposal { name: @unused_name(), closures })))
  at = entries.size - 1
  @change(Table { entries, at, limit: @now.limit })
}

pub fn Meeting.remove_current(edit self) {
  claim if old @now.entries.size > 1 {
    identical(@now.entries, (old @now.entries).without(old @now.at))
  }

  var entries = @now.entries
  _ = entries.remove(@now.at)
  if entries.is_empty() { entries.push(blank(@chart, "Proposal 1")) }
  at = min(@now.at, entries.size - 1)
  @change(Table { entries, at, limit: @now.limit })
}

pub fn Meeting.set_limit(edit self, limit: Limit?) {
  claim @limit() == limit
  claim if limit == old @now.limit { identical(self, old self) }

  // Each entry is a proposal with all of its figures.
  claim identical(@now.entries, old @now.entries) and @now.at == old @now.at

  if limit != @now.limit { @change(Table { ..@now, limit }) }
}

// Takes back the last change, and turns to the proposal that it was made in. Returns false if there
// isn't one.
pub fn Meeting.undo(edit self) -> Bool {
  claim result == (old @past.size > 0)
  claim if result {
    identical(old @past, @past + [Frozen.of(@now)])
  } else {
    identical(self, old self)
  }

  before = @past.pop() else return false
  @now = before.into_owned()
  true
}

spec fn only_revises_current(before: Meeting, after: Meeting) -> Bool {
  after.now.at == before.now.at
    and identical(
      after.now.entries,
      before.now.entries.with_item_at(before.now.at, after.now.entries[after.now.at]),
    )
}

fn Meeting.revise(edit self, take proposal: Proposal) {
  if proposal == @current().proposal { return }
  var entries = @now.entries
  entries[@now.at] = Frozen.of(Assessed.new(@chart, proposal))
  @change(Table { entries, at: @now.at, limit: @now.limit })
}

fn Meeting.change(edit self, take next: Table) {
  proved require every entry in next.entries { is_current(entry, @chart) }

  @past.push(Frozen.of(replace(edit @now, next)))
}

fn Meeting.has_name(self, name: Str) -> Bool {
  @now.entries.any(entry => entry.proposal.name == name)
}

fn Meeting.unused_name(self) -> Text {
  var number = @now.entries.size + 1
  while @has_name("Proposal {number}") { number += 1 }
  "Proposal {number}"
}
