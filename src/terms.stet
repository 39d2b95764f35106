// Choosing the months and the gear that a closure covers, from two rows of boxes.
import ./calendar { Month }
import ./closure { Closure }

pub type Cursor = month(Month) | gear(Size)

// Moves along the row, and around from its end to its start.
pub fn Cursor.moved(self, step: Int, all_gear: [Text]) -> Cursor {
  match self {
    :month(month) => :month(Month.all[(Int(month) + step).floor_mod(12)])
    :gear(at) => :gear((at + step).floor_mod(all_gear.size))
  }
}

pub fn Cursor.other_row(self) -> Cursor {
  match self {
    :month(_) => :gear(0)
    :gear(_) => :month(:january)
  }
}

// Ticks or clears the box at the cursor.
pub fn toggled(area: Closure, cursor: Cursor, all_gear: [Text]) -> Closure {
  claim result.edges == area.edges
  claim every month: Month {
    (result.months.has(month) != area.months.has(month)) == (cursor == :month(month))
  }

  claim every name in all_gear {
    (result.gear.has(name) != area.gear.has(name))
      == (cursor is :gear(at) and all_gear.get(at) == name)
  }

  match cursor {
    :month(chosen) => Closure {
      ..area,
      months: Month.all.filter(month => area.months.has(month) != (month == chosen)),
    }
    :gear(at) => Closure {
      ..area,
      gear: all_gear.filter(name => area.gear.has(name) != (name == all_gear[at])),
    }
  }
}

// Ticks the cursor's whole row, or clears it if it's all ticked.
pub fn row_toggled(area: Closure, cursor: Cursor, all_gear: [Text]) -> Closure {
  match cursor {
    :month(_) if calendar.is_whole_year(area.months) => Closure { ..area, months: [] }
    :month(_) => Closure { ..area, months: calendar.whole_year() }
    :gear(_) if all_gear.all(name => area.gear.has(name)) => Closure { ..area, gear: [] }
    :gear(_) => Closure { ..area, gear: all_gear }
  }
}
