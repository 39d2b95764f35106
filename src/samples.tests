// A map that's small enough to work out by hand.
import ./chart { Chart }
import ./map_file

// The line through A and B runs down the third column, and the one through A and C along the top.
pub const cove_text = """
  title: Cove
  gear: nets, traps
  chart:
    ##A##C
    **.*""
    **.*""
    ##B###
  landmark: A the mast
  landmark: B the rock
  landmark: C the palm
  places:
    aa####
    aa.bbb
    aa.bbb
    ######
  group: Netters
  fishes: a; nets; Jan-Feb; 100
  fishes: b; nets; Feb-Mar; 300
  group: Trappers
  fishes: a b; traps; all year; 50
  """

pub fn cove() -> Chart {
  map_file.parse(cove_text) catch e { panic("{e.message}") }
}
