import ./sight { Landmark }

fn mark(column: Int, row: Int) -> Landmark {
  Landmark { key: 'A', name: "a rock", square: Square { column, row } }
}

// South of row 2 and west of column 5.
fn corner() -> Closure {
  Closure {
    edges: [Edge { from: mark(0, 2), to: mark(5, 2) }, Edge { from: mark(5, 2), to: mark(5, 9) }],
    months: [:may],
    gear: ["nets"],
  }
}

test "a square is inside only if it's on the closed side of every edge" {
  expect corner().contains(Square { column: 1, row: 7 })
  expect not corner().contains(Square { column: 6, row: 7 })
  expect not corner().contains(Square { column: 1, row: 1 })
}

test "a closure applies only if both the month and the gear match" {
  expect corner().applies(:may, "nets")
  expect not corner().applies(:june, "nets") and not corner().applies(:may, "traps")
}

test "a closure needs a month and some gear to be in force" {
  expect corner().is_in_force()
  expect not Closure { ..corner(), months: [] }.is_in_force()
  expect not Closure { ..corner(), gear: [] }.is_in_force()
}
