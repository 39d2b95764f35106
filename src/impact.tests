import ./samples { area, cove }

fn lost_kilograms(closures: [Closure]) -> List<F64> {
  assess(cove(), closures).losses.map(loss => F64(loss.lost_grams) / 1000.0)
}

fn stranded(closures: [Closure]) -> List<Text> {
  assess(cove(), closures).losses.map(loss => calendar.brief(loss.stranded_months))
}

test "with no closures, nothing is protected and nobody loses" {
  impact = assess(cove(), [])
  expect impact.reef == Cover { total: 6, protected: 0, fully_protected: 0 }
  expect impact.seagrass == Cover { total: 4, protected: 0, fully_protected: 0 }
  expect impact.losses[0] == Loss {
    group: "Netters",
    usual_grams: 800_000,
    lost_grams: 0,
    stranded_months: [],
    shares: Month.all.map(month => if Int(month) < 3 { some(Percent.nearest(0)) } else { none }),
  }
}

test "closing the west to everything takes the catch from there" {
  west = area("AB", Month.all, ["nets", "traps"])
  expect assess(cove(), [west]).reef == Cover { total: 6, protected: 4, fully_protected: 4 }
  expect lost_kilograms([west]) == [200.0, 240.0]
}

test "a group is affected only if place, month and gear all match" {
  expect lost_kilograms([area("AB", [:january], ["nets"])]) == [100.0, 0.0]
  expect lost_kilograms([area("BA", [:january], ["nets"])]) == [0.0, 0.0]
  expect lost_kilograms([area("AB", [:march], ["nets"])]) == [0.0, 0.0]
  expect lost_kilograms([area("AB", [:january], ["traps"])]) == [0.0, 20.0]
}

test "one closure's month doesn't combine with another's gear" {
  expect lost_kilograms([area("AB", [:january], ["traps"]), area("AB", [:june], ["nets"])])[0]
    == 0.0
}

test "a closure that's inside another adds nothing" {
  everywhere = area("AC", [:january, :february], ["nets", "traps"])
  west = area("AB", [:february], ["nets"])
  expect assess(cove(), [west, everywhere, west]) == assess(cove(), [everywhere])
}

test "closures protect a square fully if together they cover every month and all gear" {
  nets = area("AB", Month.all, ["nets"])
  traps = area("AC", Month.all, ["traps"])
  expect assess(cove(), [nets, traps]).reef == Cover { total: 6, protected: 6, fully_protected: 4 }
}

test "a closure with no months or no gear protects nothing" {
  expect assess(cove(), [area("AC", [], ["nets"]), area("AC", [:may], [])]) == assess(cove(), [])
}

test "a group is stranded in the months when all its grounds are closed, by any closures" {
  west = area("AB", Month.all, ["nets"])
  east = area("BA", [:february, :june], ["nets", "traps"])
  expect stranded([west]) == ["Jan", "no months"]
  expect stranded([west, east]) == ["Jan-Feb", "no months"]
}

test "a group with two kinds of gear is stranded only when both are closed" {
  var chart = cove()
  chart.groups[0].grounds.append(chart.groups[1].grounds)
  expect assess(chart, [area("AC", [:january], ["nets"])]).losses[0].stranded_months == []
  expect assess(chart, [area("AC", [:january], ["nets", "traps"])]).losses[0].stranded_months
    == [:january]
}

test "the largest catch can be lost in full" {
  var chart = cove()
  chart.groups[1].grounds[0].monthly_catch = 1_000_000_000
  expect assess(chart, [area("AC", Month.all, ["traps"])]).losses[1].lost_grams
    == 12_000_000_000_000
}

test "a small catch from a wide ground isn't all lost while a square is still open" {
  var chart = cove()
  squares = Set.of(List.filled_by(2000, at => Square { column: 3 - at, row: 1 }))
  chart.groups[0].grounds = [Ground.new(squares, "nets", [:may], 1)]
  loss = assess(chart, [area("AB", [:may], ["nets"])]).losses[0]
  expect loss.stranded_months == [] and loss.percent() == :over_99
  expect loss.share_in(:may) == :over_99
}

fn hardest_hit(closures: [Closure]) -> List<Text> {
  assess(cove(), closures).hardest_hit().map(loss => loss.group)
}

test "who gives up the most goes by share and not by weight, and ties are all named" {
  expect hardest_hit([]) == []

  // The netters lose 300 of 800 kg, and the trappers 240 of 600.
  expect hardest_hit([area("BA", [:march], ["nets"]), area("AB", Month.all, ["traps"])])
    == ["Trappers"]
  expect hardest_hit([area("AC", Month.all, ["nets", "traps"])]) == ["Netters", "Trappers"]
}

// Returns each group's shares from January to April.
fn first_shares(closures: [Closure]) -> List<Text> {
  assess(cove(), closures).losses.map(loss => {
    loss.shares[..4].map(shown => shown?.text() else "-").join(" ")
  })
}

test "a month's share is of all that the group catches in that month" {
  expect first_shares([area("AB", Month.all, ["nets"])]) == ["100% 25% 0% -", "0% 0% 0% 0%"]
  expect first_shares([area("BA", [:february, :april], ["nets", "traps"])])
    == ["0% 75% 0% -", "0% 60% 0% 60%"]
}

// Goes through the month's catch square by square, in units that every ground of the lagoon shares
// out exactly. Returns the part that's lost, and the whole.
fn plain_count(group: Group, month: Month, closures: [Closure]) -> (Int, Int) {
  var lost = 0, whole = 0
  for ground in group.grounds.filter(ground => ground.months.has(month)) {
    for square in ground.squares {
      units = ground.monthly_catch * 720_720 / ground.squares.size
      whole += units
      is_lost = closures.any(area => {
        area.contains(square) and area.months.has(month) and area.gear.has(ground.gear)
      })

      if is_lost { lost += units }
    }
  }

  (lost, whole)
}

test "each month shows what a plain count gives, and 100% just if it's stranded" (seed: u64) {
  chart = samples.lagoon()
  for proposal in samples.random_plans(seed) {
    for at, loss in assess(chart, proposal.closures).losses {
      for month in Month.all {
        (lost, whole) = plain_count(chart.groups[at], month, proposal.closures)
        expect loss.share_in(month) == if whole == 0 { none } else { share.percent(lost, whole) }
        expect (loss.share_in(month) == :nearest(100)) == loss.stranded_months.has(month)
      }
    }
  }
}
