// A map that's small enough to work out by hand.
import ./calendar { Month }
import ./chart { Chart }
import ./closure { Closure }
import ./map_file
import ./sight { Edge }

// The line through A and B runs down the third column, and the one through A and C along the top.
pub const cove_text = """
  title: Cove
  gear: nets, traps
  chart:
    ##A##C
    **.*""
    **.*""
    ##B###
  landmark: A the mast
  landmark: B the rock
  landmark: C the palm
  places:
    aa####
    aa.bbb
    aa.bbb
    ######
  group: Netters
  fishes: a; nets; Jan-Feb; 100
  fishes: b; nets; Feb-Mar; 300
  group: Trappers
  fishes: a b; traps; all year; 50
  """

pub fn cove() -> Chart {
  map_file.parse(cove_text) catch e { panic("{e.message}") }
}

// Each side is two letters of the cove's landmarks. "AB" closes the west, and "BA" the east.
pub fn area(sides: Str, months: [Month], gear: [Text]) -> Closure {
  landmarks = cove().landmarks
  edges = sides.words().map(side => {
    Edge { from: landmarks[side[0] - 'A'], to: landmarks[side[1] - 'A'] }
  })

  Closure { edges, months, gear }
}
