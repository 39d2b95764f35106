// No-fishing areas, and the proposals that are made of them.
import ./calendar { Month }
import ./sight { Edge, Landmark, Square }

pub type Edges = List<Edge> where it.size > 0

// The water that's on the closed side of every edge, closed to this gear in these months.
pub data Closure { edges: Edges, months: List<Month>, gear: List<Text> }

pub data Proposal { name: Text, closures: List<Closure> = [] }

pub fn Closure.contains(self, square: Square) -> Bool { @edges.all(edge => edge.closes(square)) }

// Squares on the edges themselves aren't enough, since both sides of one line would share those.
pub fn Closure.has_water(self, sea: [Square]) -> Bool {
  sea.any(square => @edges.all(edge => edge.depth(square) > 0))
}

pub fn Closure.uses(self, landmark: Landmark) -> Bool {
  @edges.any(edge => edge.from == landmark or edge.to == landmark)
}

pub fn Closure.applies(self, month: Month, gear: Str) -> Bool {
  @months.has(month) and @gear.any(banned => banned == gear)
}

// A closure with no months or no gear stops nobody, and so protects nothing.
pub fn Closure.is_in_force(self) -> Bool { not @months.is_empty() and not @gear.is_empty() }
