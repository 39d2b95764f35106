// An edge that's being drawn. It always lies on a sight line, and the proposal is assessed as if it
// were already fixed there, so that the bars move as it does.
import ./calendar
import ./chart { Chart }
import ./closure { Closure, Proposal }
import ./meeting { Assessed }
import ./sight { Edge, Landmark, Square }

// The pointer crosses any map in about this many presses.
const pointer_steps = 48

// One edge of one closure, by their positions in a proposal.
pub data Slot { closure: Size = 0, edge: Size = 0 }

pub type Draft {
  pub readonly preview: Frozen<Assessed>,
  pub readonly slot: Slot,
  pub readonly pointer: Square,
  // The first of two landmarks whose letters are being typed.
  pub readonly first: Landmark? = none,
}

// Begins a closure, which covers all year and all gear until its terms are changed.
pub fn Draft.new_closure(chart: Chart, take proposal: Proposal) -> Draft {
  slot = Slot { closure: proposal.closures.size }
  edge = smaller_side(chart, [], snap(chart, middle(chart)))
  proposal.closures.push(Closure { edges: [edge], months: calendar.whole_year(), gear: chart.gear })
  Draft { preview: Frozen.of(Assessed.new(chart, proposal)), slot, pointer: middle(chart) }
}

pub fn Draft.new_edge(chart: Chart, take proposal: Proposal, closure: Size) -> Draft {
  edit area = proposal.closures[closure]
  slot = Slot { closure, edge: area.edges.size }
  area.edges.push(smaller_side(chart, area.edges, snap(chart, middle(chart))))
  Draft { preview: Frozen.of(Assessed.new(chart, proposal)), slot, pointer: middle(chart) }
}

// Picks up an edge that's already fixed, with the pointer between its landmarks.
pub fn Draft.existing_edge(take preview: Frozen<Assessed>, slot: Slot) -> Draft {
  edge = preview.proposal.closures[slot.closure].edges[slot.edge]
  pointer = Square {
    column: (edge.from.square.column + edge.to.square.column) / 2,
    row: (edge.from.square.row + edge.to.square.row) / 2,
  }

  Draft { preview, slot, pointer }
}

pub fn Draft.closure(self) -> Closure { @preview.proposal.closures[@slot.closure] }

pub fn Draft.edge(self) -> Edge { @closure().edges[@slot.edge] }

pub fn Draft.flip(edit self, chart: Chart) { @place(chart, @edge().flipped()) }

// Snaps the edge to the line that's nearest the pointer, still closing the same way if it can.
pub fn Draft.move_pointer(edit self, chart: Chart, columns: Int, rows: Int) {
  stride = max(chart.columns(), chart.rows()).ceil_div(pointer_steps)
  @pointer = Square {
    column: (@pointer.column + columns * stride).clamp(0, chart.columns() - 1),
    row: (@pointer.row + rows * stride).clamp(0, chart.rows() - 1),
  }

  line = snap(chart, @pointer)
  @place(chart, if line.opposes(@edge()) { line.flipped() } else { line })
}

// The second of two letters snaps the edge to the line through both landmarks. Returns false if no
// landmark has this letter.
pub fn Draft.type_letter(edit self, chart: Chart, letter: Char) -> Bool {
  landmark = chart.landmarks.first_where(mark => mark.key == letter)
    else chart.landmarks.first_where(mark => mark.key.lower_ascii() == letter.lower_ascii())
    else return false

  if @first is some(from) and Edge.through(from, landmark) is some(line) {
    var others: List<Edge> = @closure().edges
    _ = others.remove(@slot.edge)
    @place(chart, smaller_side(chart, others, line))
  } else {
    @first = landmark
  }

  @pointer = landmark.square
  true
}

fn Draft.place(edit self, chart: Chart, edge: Edge) {
  @first = none
  if edge == @edge() { return }
  var proposal = @preview.proposal
  proposal.closures[@slot.closure].edges[@slot.edge] = edge
  @preview = Frozen.of(Assessed.new(chart, proposal))
}

fn middle(chart: Chart) -> Square {
  Square { column: chart.columns() / 2, row: chart.rows() / 2 }
}

fn snap(chart: Chart, square: Square) -> Edge {
  sight.nearest_line(chart.landmarks, square) else panic("a map has at least two landmarks")
}

// A guess at the side that's wanted: the one with less of the water that the other edges enclose,
// unless it has none.
fn smaller_side(chart: Chart, others: [Edge], line: Edge) -> Edge {
  water = chart.sea().filter(square => others.all(edge => edge.closes(square)))
  right = water.count(square => line.depth(square) > 0)
  left = water.count(square => line.depth(square) < 0)
  if right == 0 or 0 < left < right { line.flipped() } else { line }
}
