// Maps that are small enough to work out by hand, and the practice map.
import random
import ./calendar { Month }
import ./chart { Chart }
import ./closure { Closure, Proposal }
import ./impact { Loss }
import ./map_file
import ./share
import ./sight { Edge }
import ./work { Work }

// The line through A and B runs down the third column, and the one through A and C along the top.
pub const cove_text = """
  title: Cove
  gear: nets, traps
  chart:
    ##A##C
    **.*""
    **.*""
    ##B###
  landmark: A the mast
  landmark: B the rock
  landmark: C the palm
  places:
    aa####
    aa.bbb
    aa.bbb
    ######
  group: Netters
  fishes: a; nets; Jan-Feb; 100
  fishes: b; nets; Feb-Mar; 300
  group: Trappers
  fishes: a b; traps; all year; 50
  """

pub fn cove() -> Chart {
  map_file.parse(cove_text) catch e { panic("{e.message}") }
}

// This one has enough of everything that a figure or a name in the wrong place shows. The line
// through A and B runs down the fifth column, and the one through C and D along the fourth row.
const lagoon_text = """
  title: Lagoon
  gear: nets, hand lines, traps, spears
  chart:
    ####A####E
    #**..""""#
    #**..""..#
    C**...*.D#
    #*"...**..
    #."".#....
    ##..B#....
  landmark: A the mast
  landmark: B the rock
  landmark: C the palm
  landmark: D the beacon
  landmark: E the white cliff
  places:
    ##########
    #aa..bbbb#
    #aa..bbbb#
    #aa...ee##
    #ccc..eeee
    #ccc.#eeee
    ##...#....
  group: Netters
  fishes: a; nets; Jan-Apr; 100
  fishes: b; nets; Apr-Jun; 300
  group: Trappers
  fishes: a e; traps; all year; 50
  group: Divers
  fishes: c; spears; Nov-Feb; 70
  fishes: e; hand lines; Feb; 20
  group: Liners
  fishes: b; hand lines; Jul, Sep; 45
  """

pub fn lagoon() -> Chart {
  map_file.parse(lagoon_text) catch e { panic("{e.message}") }
}

pub const practice_map: Str = embed "../maps/kelapa-bay.map"

pub fn kelapa_bay() -> Chart {
  map_file.parse(practice_map) catch e { panic("{e.message}") }
}

// Each side is two letters of the chart's landmarks. "AB" closes the west, and "BA" the east.
pub fn area_on(chart: Chart, sides: Str, months: [Month], gear: [Text]) -> Closure {
  edges = sides.words().map(side => {
    Edge { from: chart.landmarks[side[0] - 'A'], to: chart.landmarks[side[1] - 'A'] }
  })

  Closure { edges, months, gear }
}

pub fn area(sides: Str, months: [Month], gear: [Text]) -> Closure {
  area_on(cove(), sides, months, gear)
}

// A group that loses the same share in every month.
pub fn even_loss(group: Str, lost_grams: Int, usual_grams: Int) -> Loss {
  shares = Month.all.map(_ => some(share.percent(lost_grams, usual_grams)))
  Loss { group, usual_grams, lost_grams, stranded_months: [], shares }
}

pub fn with_no_limit(proposals: [Proposal]) -> Work { Work { proposals, limit: none } }

// Seven proposals for the lagoon. No two have the same figures or strand the same groups, and Quiet
// strands nobody.
pub fn plans() -> List<Proposal> {
  chart = lagoon()
  [
    Proposal {
      name: "Elders",
      closures: [
        area_on(chart, "AB", Month.all, chart.gear),
        area_on(chart, "BA DC", [:may, :september], ["nets", "hand lines", "spears"]),
        area_on(chart, "CD EB", [:january, :february, :december], ["hand lines", "traps"]),
      ],
    },
    Proposal { name: "Quiet", closures: [area_on(chart, "CD", [:june], ["traps"])] },
    Proposal { name: "North", closures: [area_on(chart, "DC", Month.all, chart.gear)] },
    Proposal { name: "East", closures: [area_on(chart, "BA", [:june, :july], chart.gear)] },
    Proposal { name: "South", closures: [area_on(chart, "CD", Month.all, ["spears"])] },
    Proposal { name: "Rest", closures: [area_on(chart, "AE", [:august], chart.gear)] },
    Proposal { name: "West", closures: [area_on(chart, "AB", [:march], ["nets"])] },
  ]
}

// From one to five proposals for the lagoon, whose closures may overlap, be empty or close nothing.
pub fn random_plans(seed: u64) -> List<Proposal> {
  chart = lagoon()
  var chance = random.new(seed)
  List.filled_by(1 + chance.below(5), number => Proposal {
    name: "Plan{number}",
    closures: List.filled_by(chance.below(5), _ => random_area(chart, edit chance)),
  })
}

fn random_area(chart: Chart, edit chance: random.Rng) -> Closure {
  edges = List.filled_by(1 + chance.below(3), _ => {
    var marks = copy chart.landmarks
    chance.shuffle(edit marks)
    Edge { from: marks[0], to: marks[1] }
  })

  months_in_four = chance.below(5)
  Closure {
    edges,
    months: Month.all.filter(_ => chance.below(4) < months_in_four),
    gear: chart.gear.filter(_ => chance.below(4) < 3),
  }
}
