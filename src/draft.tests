import ./samples { area, cove }

fn typed(take draft: Draft, letters: Str) -> Draft {
  for letter in letters.chars { expect draft.type_letter(cove(), letter) }
  draft
}

fn fresh() -> Draft { Draft.new_closure(cove(), Proposal { name: "P" }) }

test "two letters choose a line, whose smaller side is closed until it's flipped" {
  var draft = typed(fresh(), each("ab", "BA", "aab"))
  expect draft.edge().closed_side() == :west and draft.preview.impact.reef.protected == 4
  draft.flip(cove())
  expect draft.edge().closed_side() == :east and draft.preview.impact.reef.protected == 2
}

test "a side with no water isn't chosen" {
  expect typed(fresh(), each("ac", "ca")).edge().closed_side() == :south
}

test "a letter that isn't a landmark changes nothing" {
  var draft = typed(fresh(), "a")
  expect not draft.type_letter(cove(), 'z') and draft.first?.key == 'A'
}

test "the edge follows the pointer, which stays on the map" {
  var draft = typed(fresh(), "ab")
  for _ in 0..9 { draft.move_pointer(cove(), 1, 0) }
  expect draft.pointer == Square { column: 5, row: 3 }
  expect draft.edge() == area("CB", [], []).edges[0]
}

test "another edge cuts a closure down, and an old one can be moved" {
  proposal = Proposal { name: "P", closures: [area("BA", [:may], ["nets"])] }
  added = typed(Draft.new_edge(cove(), proposal, 0), "bc")
  expect added.preview.proposal.closures == [area("BA BC", [:may], ["nets"])]

  moved = typed(Draft.existing_edge(added.preview, Slot {}), "ac")
  expect moved.preview.proposal.closures == [area("AC BC", [:may], ["nets"])]
}

test "edges can leave no water between them" {
  proposal = Proposal { name: "P", closures: [area("AC CA", [:may], ["nets"])] }
  expect fresh().closure().has_water(cove().sea())
  expect not Draft.new_edge(cove(), proposal, 0).closure().has_water(cove().sea())
}
