import ./closure { Proposal }
import ./listener
import ./map_file
import ./samples { area, area_on, cove, lagoon }

expect list(["a", "b", "c"]) == "a, b and c"

expect months([:december, :january, :may])
  == "in May and from the start of December to the end of January"

test "a closure is described by its landmarks, months and gear" {
  expect describe_closure(cove(), 2, area("BA AC", [:june], ["nets"])) == [
    "Closure 2 is all the water that lies",
    "  east of the sight line through the rock and the mast, and",
    "  south of the sight line through the mast and the palm.",
    "It runs out to the edge of the map.",
    "It is closed to nets in June.",
  ]
}

test "every set of months is heard as it was meant" {
  for bits in 1..4096 {
    chosen = Month.all.filter(month => ((bits >> Int(month)) & 1) == 1)
    expect listener.months(months(chosen)) == chosen
  }
}

test "every choice of gear is heard as it was meant" {
  chart = lagoon()
  for bits in 1..16 {
    banned = chart.gear.filter(name => ((bits >> (chart.gear.find(name) else 0)) & 1) == 1)
    meant = area_on(chart, "AB", [:may], banned)
    expect listener.closures(chart, spoken(meant)) == [meant]
  }
}

test "each side of every sight line is heard as it was meant" {
  chart = lagoon()
  for from in chart.landmarks {
    for to in chart.landmarks {
      meant = Closure {
        edges: [Edge.through(from, to) else continue],
        months: [:may],
        gear: ["nets"],
      }

      expect listener.closures(chart, spoken(meant)) == [meant]
    }
  }
}

fn spoken(area: Closure) -> Text {
  describe_closure(lagoon(), 1, area).map(line => line.trim()).join(" ")
}

test "a closure is said to run off the map if it has water on any of the map's four edges" {
  pool = map_file.parse("""
    title: Pool
    gear: nets
    chart:
      A...B
      .....
      .....
      C...D
    landmark: A a
    landmark: B b
    landmark: C c
    landmark: D d
    """)
  inside = area_on(pool, each("AD CB", "DA CB", "AD BC", "DA BC"), [:may], ["nets"])
  expect describe_closure(pool, 1, inside).has("It runs out to the edge of the map.")
}

test "a closure that's bounded all round isn't said to run off the map" {
  expect describe_closure(cove(), 1, area("BA CB", Month.all, ["traps", "nets"]))[3..]
    == ["It is closed to all gear all year."]
}

test "a closure that isn't in force says so" {
  expect describe_closure(cove(), 1, area("AB", [], ["nets"])).last()
    == "It covers no months, so it closes nothing."
  expect describe_closure(cove(), 1, area("AB", [:may], [])).last()
    == "It covers no gear, so it closes nothing."
}

test "the effects name who gives up the most and who is stranded" {
  expect describe_impact(impact.assess(cove(), [area("AB", Month.all, ["nets"])])) == [
    "67% of the reef is under a closure, and 0% is closed all year to all gear.",
    "0% of the seagrass is under a closure, and 0% is closed all year to all gear.",
    "Netters would give up 25% of their catch, or about 200 kg a year.",
    "Trappers would give up nothing.",
    "Netters would give up the most.",
    "Netters would have nowhere to fish in January.",
  ]
}

// Each group catches 10 tonnes, and loses this many kg.
fn losing(kilograms: [Int]) -> Impact {
  bare = Cover { total: 0, protected: 0, fully_protected: 0 }
  losses = List.filled_by(kilograms.size, at => {
    samples.even_loss(["Ann", "Ben", "Cy"][at], kilograms[at] * 1000, 10_000_000)
  })

  Impact { reef: bare, seagrass: bare, losses }
}

test "all who show the highest percentage are said to give up the most" {
  expect verdict(losing([3250, 3249, 3349])) == "Ann and Cy would give up the most."
  expect verdict(losing([3349, 3350, 3349])) == "Ben would give up the most."
  expect verdict(losing([1, 0, 99])) == "Ann and Cy would give up the most."
  expect verdict(losing([9999, 9901, 10_000])) == "Cy would give up the most."
  expect verdict(losing([500, 500, 500])) == "Ann, Ben and Cy would give up the most."
  expect verdict(losing(each([], [0, 0]))) == "Nobody gives up any catch."
}

test "losses are read from the largest share down, to the nearest kg" {
  var effects = losing([0, 0, 2500])
  effects.losses[0].lost_grams = 999
  effects.losses[1].lost_grams = 1500
  expect describe_impact(effects) == [
    "The map has no reef.",
    "The map has no seagrass.",
    "Cy would give up 25% of their catch, or about 2,500 kg a year.",
    "Ben would give up <1% of their catch, or about 2 kg a year.",
    "Ann would give up <1% of their catch, or less than 1 kg a year.",
    "Cy would give up the most.",
  ]
}

test "a proposal that costs nothing has no paragraph on the worst months" {
  blank = Assessed.new(cove(), Proposal { name: "Open" })
  paragraphs = describe_proposal(cove(), blank, none)
  expect paragraphs == [["Open has 0 closures."], describe_impact(blank.impact)]
  expect describe_proposal(cove(), blank, 50)
    == paragraphs + [["Nobody would be over the limit of 50% in any month."]]
}
