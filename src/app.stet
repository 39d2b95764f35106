// The state of the interface, and what the facilitator can do to it. There are no ports here.
import ./calendar { Month }
import ./chart { Group }
import ./closure { Closure }
import ./draft { Draft, Slot }
import ./limit
import ./meeting { Assessed, Meeting }
import ./notice { Notice }
import ./survey { Survey }
import ./terms { Cursor }

pub type Mode =
  | showing_notice(Notice)
  | browsing
  | drawing(Draft)
  // Each tick changes the meeting at once, so Esc needs it as it was before them.
  | setting_terms(cursor: Cursor, before: Meeting)
  | renaming(Text)
  | setting_limit(Text)
  | comparing
  | showing_months
  | reading_aloud
  | showing_help

pub data App {
  meeting: Meeting,
  mode: Mode = :browsing,
  // The selected closure and edge, if the proposal has any.
  slot: Slot = Slot {},
  // These two only choose what's drawn on the map. The bars are always for the whole year.
  shown_group: Size? = none,
  shown_month: Month? = none,
  // What to tell the facilitator, until the next key.
  message: Text = "",
  // Why the latest changes aren't saved, for as long as they aren't.
  save_problem: Text? = none,
}

// Opens on the map, unless there's something to tell about the groups or the proposals first.
pub fn App.new(take meeting: Meeting, at_last_save: Survey) -> App {
  // Each group of the last save is still in the meeting, or it opens on a notice that lists it.
  claim every name in at_last_save.groups {
    (any group in result.meeting.chart.groups { group.name == name })
      or (result.mode is :showing_notice(shown) and shown.groups_gone.has(name))
  }

  opening = Notice.new(meeting, at_last_save)
  if opening.is_empty() { App { meeting } } else { App { meeting, mode: :showing_notice(opening) } }
}

// The proposal as it's on the screen, with the edge that's being drawn.
pub fn App.shown(self) -> Frozen<Assessed> {
  if @mode is :drawing(draft) { draft.preview } else { @meeting.current() }
}

pub fn App.shown_slot(self) -> Slot {
  if @mode is :drawing(draft) { draft.slot } else { @slot }
}

pub fn App.closure(self) -> Closure? { copy @shown().proposal.closures.get(@shown_slot().closure) }

pub fn App.group(self) -> Group? { copy @meeting.chart.groups.get(try @shown_group) }

pub fn App.months(self) -> List<Month> {
  if @shown_month is some(month) { [month] } else { calendar.whole_year() }
}

// After the last group comes none.
pub fn App.show_next_group(edit self) {
  next = if @shown_group is some(at) { at + 1 } else { 0 }
  @shown_group = if next < @meeting.chart.groups.size { next } else { none }
}

// After December comes the whole year.
pub fn App.show_next_month(edit self) {
  @shown_month = Month.all.get(if @shown_month is some(month) { Int(month) + 1 } else { 0 })
}

pub fn App.select_next_closure(edit self, step: Int) {
  count = @meeting.closures().size
  if count > 0 {
    @slot = Slot { closure: (@slot.closure + step).floor_mod(count) }
  }
}

pub fn App.select_next_edge(edit self, step: Int) {
  if @closure() is some(area) { @slot.edge = (@slot.edge + step).floor_mod(area.edges.size) }
}

pub fn App.begin_closure(edit self) {
  @mode = :drawing(Draft.new_closure(@meeting.chart, @meeting.current().proposal))
}

pub fn App.begin_edge(edit self) {
  if @closure() is none { return @begin_closure() }
  @mode = :drawing(Draft.new_edge(@meeting.chart, @meeting.current().proposal, @slot.closure))
}

pub fn App.move_edge(edit self) {
  if @closure() is not none {
    @mode = :drawing(Draft.existing_edge(@meeting.current(), @slot))
  }
}

pub fn App.fix_edge(edit self) {
  :drawing(draft) = @mode else return
  if draft.first is some(landmark) {
    @message = "Choose a second landmark to go with {landmark.name}."
  } else if not draft.closure().has_water(@meeting.chart.sea()) {
    @message = "No water lies inside these edges. Close the other side, or choose another line."
  } else {
    @meeting.set_closures(draft.preview.proposal.closures)
    @slot = draft.slot
    @mode = :browsing
  }
}

pub fn App.remove_edge(edit self) {
  area = @closure() else return
  if area.edges.size == 1 {
    @message = "A closure needs an edge. Press x to remove the whole closure."
    return
  }

  edges = area.edges[..@slot.edge] + area.edges[@slot.edge + 1..]
  @replace_closure(Closure { ..area, edges })
}

pub fn App.remove_closure(edit self) {
  if @closure() is none { return }
  var closures = @meeting.closures()
  _ = closures.remove(@slot.closure)
  @meeting.set_closures(closures)
  @settle_selection()
  @message = "The closure is removed. Press u to bring it back."
}

pub fn App.begin_terms(edit self) {
  if @closure() is not none { @mode = :setting_terms(:month(:january), @meeting) }
}

pub fn App.move_to_term(edit self, next: Cursor) {
  if edit @mode is :setting_terms(cursor, _) { cursor = next }
}

// This puts back the way to undo as well, so none of the ticks is left on it.
pub fn App.cancel_terms(edit self) {
  :setting_terms(_, before) = @mode else return
  @meeting = before
  @mode = :browsing
}

pub fn App.toggle_term(edit self, cursor: Cursor) {
  if @closure() is some(area) {
    @replace_closure(terms.toggled(area, cursor, @meeting.chart.gear))
  }
}

pub fn App.toggle_row_of_terms(edit self, cursor: Cursor) {
  area = @closure() else return
  @replace_closure(terms.row_toggled(area, cursor, @meeting.chart.gear))
}

pub fn App.turn(edit self, step: Int) {
  @meeting.turn(step)
  @slot = Slot {}
}

pub fn App.add_proposal(edit self, take closures: List<Closure>) {
  @meeting.add(closures)
  @settle_selection()
}

pub fn App.remove_proposal(edit self) {
  @message = "{@meeting.current().proposal.name} is removed. Press u to bring it back."
  @meeting.remove_current()
  @slot = Slot {}
}

pub fn App.finish_renaming(edit self) {
  :renaming(name) = @mode else return
  if @meeting.rename(name) {
    @mode = :browsing
    @message.clear()
  } else {
    @message = "A proposal needs a name of its own."
  }
}

pub fn App.finish_setting_limit(edit self) {
  :setting_limit(typed) = @mode else return
  chosen = limit.parse(typed) catch e {
    @message = e.reason
    return
  }

  @meeting.set_limit(chosen)
  @mode = :browsing
  @message.clear()
}

pub fn App.undo(edit self) {
  @message = if @meeting.undo() { "The last change is undone." } else { "There's nothing to undo." }
  @settle_selection()
}

fn App.replace_closure(edit self, take area: Closure) {
  var closures = @meeting.closures()
  closures[@slot.closure] = area
  @meeting.set_closures(closures)
  @settle_selection()
}

// Moves the selection to the nearest closure and edge that still exist.
fn App.settle_selection(edit self) {
  closures = @meeting.closures()
  if closures.is_empty() {
    @slot = Slot {}
  } else {
    closure = min(@slot.closure, closures.size - 1)
    @slot = Slot { closure, edge: min(@slot.edge, closures[closure].edges.size - 1) }
  }
}
