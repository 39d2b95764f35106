// The state of the interface, and what the facilitator can do to it. There are no ports here.
import ./calendar { Month }
import ./chart { Chart, Group }

pub data App {
  chart: Frozen<Chart>,
  // These two only choose what's drawn on the map. The bars are always for the whole year.
  shown_group: Size? = none,
  shown_month: Month? = none,
}

pub fn App.new(take chart: Chart) -> App { App { chart: Frozen.of(chart) } }

pub fn App.group(self) -> Group? { copy @chart.groups.get(try @shown_group) }

pub fn App.months(self) -> List<Month> {
  if @shown_month is some(month) { [month] } else { calendar.whole_year() }
}

// After the last group comes none.
pub fn App.show_next_group(edit self) {
  next = if @shown_group is some(at) { at + 1 } else { 0 }
  @shown_group = if next < @chart.groups.size { next } else { none }
}

// After December comes the whole year.
pub fn App.show_next_month(edit self) {
  @shown_month = Month.all.get(if @shown_month is some(month) { Int(month) + 1 } else { 0 })
}
