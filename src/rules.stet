// The spec's rules, written for the prover. impact.stet is proved to follow them, and the lemmas
// here show that they rule out the harms that the spec names.
import ./calendar { Month }
import ./chart { Ground, Group }
import ./closure { Closure }
import ./sight { Square }

pub spec fn encloses(area: Closure, square: Square) -> Bool {
  every edge in area.edges { sight.exact_depth(edge, square) >= 0 }
}

// The place, the month and the gear all match one and the same closure.
pub spec fn is_banned(square: Square, month: Month, gear: Str, closures: [Closure]) -> Bool {
  any area in closures {
    encloses(area, square) and area.months.has(month) and any name in area.gear { name == gear }
  }
}

pub spec fn is_covered(square: Square, closures: [Closure]) -> Bool {
  any area in closures {
    encloses(area, square) and area.months.size > 0 and area.gear.size > 0
  }
}

pub spec fn is_always_banned(square: Square, all_gear: [Text], closures: [Closure]) -> Bool {
  every month in Month.all {
    every gear in all_gear { is_banned(square, month, gear, closures) }
  }
}

// Each square of the ground counts once for each month in which it's lost.
pub spec fn lost_square_months(ground: Ground, closures: [Closure]) -> Int {
  ground.months.sum(month => {
    ground.squares.count(square => is_banned(square, month, ground.gear, closures))
  })
}

// Catches are in grams. A loss is rounded up, but leaves a gram if any of the ground is ever open.
pub spec fn displaced_from(ground: Ground, closures: [Closure]) -> Int {
  lost = lost_square_months(ground, closures)
  grams = (ground.monthly_catch * 1000 * lost).ceil_div(ground.squares.size)
  if lost < ground.squares.size * ground.months.size {
    min(grams, usual_from(ground) - 1)
  } else {
    grams
  }
}

pub spec fn displaced_catch(group: Group, closures: [Closure]) -> Int {
  group.grounds.sum(ground => displaced_from(ground, closures))
}

pub spec fn usual_from(ground: Ground) -> Int { ground.monthly_catch * 1000 * ground.months.size }

pub spec fn usual_catch(group: Group) -> Int { group.grounds.sum(ground => usual_from(ground)) }

// One month's catch from a ground. It's rounded as the year's is.
pub spec fn displaced_from_in(ground: Ground, month: Month, closures: [Closure]) -> Int {
  if not ground.months.has(month) { return 0 }
  lost = ground.squares.count(square => is_banned(square, month, ground.gear, closures))
  grams = (ground.monthly_catch * 1000 * lost).ceil_div(ground.squares.size)
  if lost < ground.squares.size { min(grams, usual_from_in(ground, month) - 1) } else { grams }
}

pub spec fn displaced_catch_in(group: Group, month: Month, closures: [Closure]) -> Int {
  group.grounds.sum(ground => displaced_from_in(ground, month, closures))
}

pub spec fn usual_from_in(ground: Ground, month: Month) -> Int {
  if ground.months.has(month) { ground.monthly_catch * 1000 } else { 0 }
}

pub spec fn usual_catch_in(group: Group, month: Month) -> Int {
  group.grounds.sum(ground => usual_from_in(ground, month))
}

pub spec fn fishes_in(group: Group, month: Month) -> Bool {
  any ground in group.grounds { ground.months.has(month) }
}

pub spec fn has_no_grounds_left(group: Group, month: Month, closures: [Closure]) -> Bool {
  (any ground in group.grounds { ground.months.has(month) }) and every ground in group.grounds {
    if ground.months.has(month) {
      every square in ground.squares { is_banned(square, month, ground.gear, closures) }
    }
  }
}

spec fn is_matched(ground: Ground, closures: [Closure]) -> Bool {
  any month in ground.months {
    any square in ground.squares { is_banned(square, month, ground.gear, closures) }
  }
}

pub proof fn only_a_full_match_costs_catch(group: Group, closures: [Closure]) {
  claim (displaced_catch(group, closures) > 0)
    == any ground in group.grounds { is_matched(ground, closures) }

  prove every ground in group.grounds {
    displaced_from(ground, closures) >= 0
      and (displaced_from(ground, closures) > 0) == is_matched(ground, closures)
  } by {
    no_ground_loses_more_than_its_catch(ground, closures)
  }
}

pub proof fn nobody_loses_more_than_they_catch(group: Group, closures: [Closure]) {
  claim 0 <= displaced_catch(group, closures) <= usual_catch(group)

  prove every ground in group.grounds {
    0 <= displaced_from(ground, closures) <= usual_from(ground)
  } by {
    no_ground_loses_more_than_its_catch(ground, closures)
  }
}

proof fn no_ground_loses_more_than_its_catch(ground: Ground, closures: [Closure]) {
  claim 0 <= displaced_from(ground, closures) <= usual_from(ground)

  prove 0 <= lost_square_months(ground, closures) <= ground.months.size * ground.squares.size
}

spec fn is_all_closed(ground: Ground, closures: [Closure]) -> Bool {
  every month in ground.months {
    every square in ground.squares { is_banned(square, month, ground.gear, closures) }
  }
}

// Nobody is told that they'd lose everything while they still have somewhere to fish.
pub proof fn only_closing_everything_costs_everything(group: Group, closures: [Closure]) {
  claim (displaced_catch(group, closures) == usual_catch(group))
    == every ground in group.grounds { is_all_closed(ground, closures) }

  prove every ground in group.grounds {
    displaced_from(ground, closures) <= usual_from(ground)
      and (displaced_from(ground, closures) == usual_from(ground))
        == is_all_closed(ground, closures)
  } by {
    no_ground_loses_more_than_its_catch(ground, closures)
    only_a_closed_ground_loses_all(ground, closures)
  }
}

proof fn only_a_closed_ground_loses_all(ground: Ground, closures: [Closure]) {
  claim (displaced_from(ground, closures) == usual_from(ground)) == is_all_closed(ground, closures)

  prove lost_square_months(ground, closures) <= ground.months.size * ground.squares.size
  prove (lost_square_months(ground, closures) == ground.months.size * ground.squares.size)
    == is_all_closed(ground, closures)
}

// The same goes for each month, and there's catch to lose in just the months when the group fishes.
pub proof fn only_no_grounds_costs_a_whole_month(group: Group, month: Month, closures: [Closure]) {
  claim 0 <= displaced_catch_in(group, month, closures) <= usual_catch_in(group, month)
  claim (usual_catch_in(group, month) > 0) == fishes_in(group, month)
  claim has_no_grounds_left(group, month, closures)
    == (0 < displaced_catch_in(group, month, closures)
      and displaced_catch_in(group, month, closures) == usual_catch_in(group, month))

  prove every ground in group.grounds {
    0 <= displaced_from_in(ground, month, closures) <= usual_from_in(ground, month)
      and (displaced_from_in(ground, month, closures) == usual_from_in(ground, month))
        == has_nothing_open(ground, month, closures)
  }
}

spec fn has_nothing_open(ground: Ground, month: Month, closures: [Closure]) -> Bool {
  not ground.months.has(month)
    or every square in ground.squares { is_banned(square, month, ground.gear, closures) }
}

// A ground's catch and its loss depend only on which squares and months it has. No way of listing
// them can make one count for more than another.
pub proof fn listing_counts_nothing_twice(one: Ground, another: Ground, closures: [Closure]) {
  require one.gear == another.gear, one.monthly_catch == another.monthly_catch
  require every square: Square { one.squares.has(square) == another.squares.has(square) }
  require every month: Month { one.months.has(month) == another.months.has(month) }

  claim usual_from(one) == usual_from(another)
  claim displaced_from(one, closures) == displaced_from(another, closures)

  same_members_are_a_permutation(one.squares, another.squares)
  same_members_are_a_permutation(one.months, another.months)
}

proof fn same_members_are_a_permutation<T: Exact>(one: [T], another: [T]) {
  require one.all_distinct(item => item), another.all_distinct(item => item)
  require every item in one { another.count_of(item) > 0 }
  require every item in another { one.count_of(item) > 0 }

  claim is_permutation(one, another)
}

// However the same bans are cut up into closures, and however those overlap, the loss is the same.
pub proof fn overlaps_cost_nothing_extra(group: Group, one_way: [Closure], another: [Closure]) {
  require every square: Square, month: Month, gear: Text {
    is_banned(square, month, gear, one_way) == is_banned(square, month, gear, another)
  }

  claim displaced_catch(group, one_way) == displaced_catch(group, another)
}
