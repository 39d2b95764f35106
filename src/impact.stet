// What a set of closures protects, and what it costs each group.
//
// Everything is counted by visiting each square once and asking whether any closure covers it. No
// figure is ever added up closure by closure, which is why overlaps aren't counted twice.
import ./calendar { ByMonth, Month }
import ./chart { Chart, Ground, Group, Terrain }
import ./closure { Closure }
import ./rules
import ./share { Percent }
import ./sight { Square }

// Squares of one habitat. `protected` are under some closure, and `fully_protected` are those of
// them that are closed all year to all gear, perhaps by several closures together.
pub data Cover { total: Size, protected: Size, fully_protected: Size }

// A group's catch in a year, the months in which all of its grounds are closed to it, and the share
// that it loses in each month when it fishes.
pub data Loss {
  group: Text,
  usual_grams: Int,
  lost_grams: Int,
  stranded_months: List<Month>,
  shares: ByMonth<Percent?>,
} where usual_grams > 0 and 0 <= lost_grams <= usual_grams

pub data Impact { reef: Cover, seagrass: Cover, losses: List<Loss> }

pub fn assess(chart: Chart, closures: [Closure]) -> Impact {
  claim is_right_cover(result.reef, chart, :reef, closures)
  claim is_right_cover(result.seagrass, chart, :seagrass, closures)
  claim result.losses.size == chart.groups.size
  claim every at in 0..chart.groups.size {
    is_right_loss(result.losses[at], chart.groups[at], closures)
  }

  // The table and the banner never disagree about who has nowhere to fish.
  claim every loss in result.losses { is_whole_just_when_stranded(loss) }

  Impact {
    reef: cover(chart, :reef, closures),
    seagrass: cover(chart, :seagrass, closures),
    losses: chart.groups.map(group => loss(group, closures)),
  }
}

spec fn is_right_cover(cover: Cover, chart: Chart, habitat: Terrain, closures: [Closure]) -> Bool {
  squares = chart.squares_of([habitat])
  cover.total == squares.size
    and cover.protected == squares.count(square => rules.is_covered(square, closures))
    and cover.fully_protected == squares.count(
      square => rules.is_covered(square, closures)
        and rules.is_always_banned(square, chart.gear, closures)
    )
}

spec fn is_right_loss(loss: Loss, group: Group, closures: [Closure]) -> Bool {
  loss.group == group.name
    and loss.usual_grams == rules.usual_catch(group)
    and loss.lost_grams == rules.displaced_catch(group, closures)
    and every month: Month {
      loss.stranded_months.has(month) == rules.has_no_grounds_left(group, month, closures)
        and is_right_share(loss.share_in(month), group, month, closures)
    }
}

spec fn is_whole_just_when_stranded(loss: Loss) -> Bool {
  every month: Month {
    (loss.share_in(month) == :nearest(100)) == loss.stranded_months.has(month)
  }
}

spec fn is_right_share(shown: Percent?, group: Group, month: Month, closures: [Closure]) -> Bool {
  percent = shown else return not rules.fishes_in(group, month)
  rules.fishes_in(group, month)
    and share.is_right_percent(
      percent,
      rules.displaced_catch_in(group, month, closures),
      rules.usual_catch_in(group, month),
    )
}

// Returns none if the group doesn't fish in that month.
pub fn Loss.share_in(self, month: Month) -> Percent? { @shares[Int(month)] }

pub fn Loss.percent(self) -> Percent {
  claim share.is_right_percent(result, @lost_grams, @usual_grams)

  share.percent(@lost_grams, @usual_grams)
}

// Whether one group gives up a larger share of its own catch than another does.
spec fn is_hit_harder(one: Loss, another: Loss) -> Bool {
  one.lost_grams * another.usual_grams > another.lost_grams * one.usual_grams
}

spec fn is_worst(loss: Loss, losses: [Loss]) -> Bool {
  every other in losses { not is_hit_harder(other, loss) }
}

// The groups that give up the largest share of their own catch. Those that show the same percentage
// are tied, so that nobody is singled out by a difference that the meeting can't see.
pub fn Impact.hardest_hit(self) -> List<Loss> {
  claim every worst in @losses {
    if is_worst(worst, @losses) {
      result == @losses.filter(loss => loss.lost_grams > 0 and loss.percent() == worst.percent())
    }
  }

  // Somebody is named if anybody loses, and nobody is named for losing nothing.
  claim result.is_empty() == every loss in @losses { loss.lost_grams == 0 }
  claim every named in result { @losses.has(named) and named.lost_grams > 0 }

  // No group is passed over for one that gives up less than it does, or just as much.
  claim every named in result {
    every other in @losses { result.has(other) or is_hit_harder(named, other) }
  }

  worst = @ranked_losses().first() else return []
  prove @losses.has(worst) and is_worst(worst, @losses)
  prove every one in @losses {
    every another in @losses {
      is_hit_harder(one, another) or share.rank(one.percent()) <= share.rank(another.percent())
    }
  } by {
    share.rounding_keeps_the_order(
      one.percent(),
      one.lost_grams,
      one.usual_grams,
      another.percent(),
      another.lost_grams,
      another.usual_grams,
    )
  }

  prove every other in @losses {
    if is_worst(other, @losses) { other.percent() == worst.percent() }
  }

  @losses.filter(loss => loss.lost_grams > 0 and loss.percent() == worst.percent())
}

// Largest share first. Groups with exactly the same share stay in the map's order.
pub fn Impact.ranked_losses(self) -> List<Loss> {
  claim is_permutation(result, @losses)
  claim result.sorted((one, another) => is_hit_harder(one, another))
  claim keeps_ties(result, @losses, (one, another) => is_hit_harder(one, another))

  var ranked = @losses
  ranked.sort_with(
    (a, b) => i128(a.lost_grams) * b.usual_grams > i128(b.lost_grams) * a.usual_grams
  )
  ranked
}

pub fn Impact.stranded(self) -> List<Loss> {
  claim every loss in @losses { result.has(loss) == (loss.stranded_months.size > 0) }

  @losses.filter(loss => not loss.stranded_months.is_empty())
}

fn cover(chart: Chart, habitat: Terrain, closures: [Closure]) -> Cover {
  claim is_right_cover(result, chart, habitat, closures)

  squares = chart.squares_of([habitat])
  protected = squares.filter(square => is_protected(square, closures))
  Cover {
    total: squares.size,
    protected: protected.size,
    fully_protected: protected.count(square => is_fully_protected(square, chart.gear, closures)),
  }
}

fn is_protected(square: Square, closures: [Closure]) -> Bool {
  claim result == rules.is_covered(square, closures)

  closures.any(closure => closure.is_in_force() and closure.contains(square))
}

fn is_fully_protected(square: Square, all_gear: [Text], closures: [Closure]) -> Bool {
  claim result == rules.is_always_banned(square, all_gear, closures)

  Month.all.all(month => all_gear.all(gear => is_closed(square, month, gear, closures)))
}

pub fn is_closed(square: Square, month: Month, gear: Str, closures: [Closure]) -> Bool {
  claim result == rules.is_banned(square, month, gear, closures)

  closures.any(closure => closure.contains(square) and closure.applies(month, gear))
}

fn loss(group: Group, closures: [Closure]) -> Loss {
  claim is_right_loss(result, group, closures)
  claim is_whole_just_when_stranded(result)

  tallies = group.grounds.map(ground => tally(ground, closures))
  prove tallies.sum(lost => lost.in_year) == rules.displaced_catch(group, closures)
  prove every month: Month {
    tallies.sum(lost => lost.by_month[Int(month)])
      == rules.displaced_catch_in(group, month, closures)
  }

  shares = Month.all.map(month => {
    share_in(group, month, tallies.sum(lost => lost.by_month[Int(month)]))
  })

  prove every month: Month { is_right_share(shares[Int(month)], group, month, closures) }
  prove every month: Month {
    (shares[Int(month)] == :nearest(100)) == rules.has_no_grounds_left(group, month, closures)
  } by {
    rules.only_no_grounds_costs_a_whole_month(group, month, closures)
  }

  Loss {
    group: group.name,
    usual_grams: group.grounds.sum(ground => usual_grams(ground)),
    lost_grams: tallies.sum(lost => lost.in_year),
    stranded_months: Month.all.filter(month => is_stranded(group, month, closures)),
    shares,
  }
}

fn usual_grams(ground: Ground) -> Int { ground.monthly_catch * 1000 * ground.months.size }

fn usual_grams_in(ground: Ground, month: Month) -> Int {
  if ground.months.has(month) { ground.monthly_catch * 1000 } else { 0 }
}

fn share_in(group: Group, month: Month, lost: Int) -> Percent? {
  claim (result is not none) == rules.fishes_in(group, month)
  claim if result is some(shown) {
    share.is_right_percent(shown, lost, rules.usual_catch_in(group, month))
  }

  usual = group.grounds.sum(ground => usual_grams_in(ground, month))
  if usual == 0 { return none }
  share.percent(lost, usual)
}

// The grams that are lost from one ground. The year is rounded once, so it isn't the months' sum.
data Tally { in_year: Int, by_month: ByMonth<Int> }

fn tally(ground: Ground, closures: [Closure]) -> Tally {
  claim result.in_year == rules.displaced_from(ground, closures)
  claim every month: Month {
    result.by_month[Int(month)] == rules.displaced_from_in(ground, month, closures)
  }

  closed = closed_by_month(ground, closures)
  in_year = ground.months.sum(month => closed[Int(month)])
  prove in_year == rules.lost_square_months(ground, closures)
  Tally {
    in_year: lost_grams(ground, in_year, ground.months.size),
    by_month: closed.map(count => lost_grams(ground, count, 1)),
  }
}

// Counts the ground's closed squares, in each month when it's fished.
fn closed_by_month(ground: Ground, closures: [Closure]) -> ByMonth<Int> {
  claim every month: Month {
    result[Int(month)]
      == if ground.months.has(month) {
        ground.squares.count(square => rules.is_banned(square, month, ground.gear, closures))
      } else {
        0
      }
  }

  // Most closures are nowhere near a given ground, so they're set aside once for all of its months.
  nearby = closures.filter(area => ground.squares.any(square => area.contains(square)))
  prove every month in ground.months {
    every square in ground.squares {
      rules.is_banned(square, month, ground.gear, nearby)
        == rules.is_banned(square, month, ground.gear, closures)
    }
  }

  Month.all.map(month => {
    if ground.months.has(month) { count_closed(ground, month, nearby) } else { 0 }
  })
}

// Each square counts in `closed` once for each of this many months in which it's closed. This
// rounds up, so that no loss is ever too small to be seen, but never up to the whole catch.
fn lost_grams(ground: Ground, closed: Int, months: Size) -> Int {
  squares = i128(ground.squares.size)
  grams = Int((i128(ground.monthly_catch) * 1000 * closed + squares - 1) / squares)
  if closed < squares * months {
    min(grams, ground.monthly_catch * 1000 * months - 1)
  } else {
    grams
  }
}

fn count_closed(ground: Ground, month: Month, closures: [Closure]) -> Size {
  claim result
    == ground.squares.count(square => rules.is_banned(square, month, ground.gear, closures))

  applying = closures.filter(area => area.applies(month, ground.gear))
  ground.squares.count(square => applying.any(area => area.contains(square)))
}

// A group isn't stranded in a month when it doesn't fish anyway.
fn is_stranded(group: Group, month: Month, closures: [Closure]) -> Bool {
  claim result == rules.has_no_grounds_left(group, month, closures)

  group.grounds.any(ground => ground.months.has(month))
    and not group.grounds.any(ground => has_open_water(ground, month, closures))
}

fn has_open_water(ground: Ground, month: Month, closures: [Closure]) -> Bool {
  ground.months.has(month)
    and ground.squares.any(square => not is_closed(square, month, ground.gear, closures))
}
