// The hardest months, and who's over the limit in them. All of this goes by the figures as they're
// shown, so that the meeting can check it against the table.
import ./calendar { Month }
import ./impact { Impact, Loss }
import ./limit { Limit, is_above, is_over }
import ./share { Percent }

pub fn worst_figure(loss: Loss) -> Percent {
  claim never panics
  claim result == :nearest(0) or any month in Month.all { loss.share_in(month) == result }
  claim every month: Month {
    if loss.share_in(month) is some(shown) { share.rank(shown) <= share.rank(result) }
  }

  var worst = Percent.nearest(0)
  for month in Month.all {
    if loss.share_in(month) is some(shown) and shown.height() > worst.height() { worst = shown }
  }

  worst
}

pub fn worst_months(loss: Loss) -> List<Month> {
  claim every month: Month {
    result.has(month) == (loss.share_in(month) == worst_figure(loss))
  }

  worst = worst_figure(loss)
  Month.all.filter(month => loss.share_in(month) == worst)
}

// Highest worst figure first. Groups that show the same one stay in the map's order.
pub fn ranked(effects: Impact) -> List<Loss> {
  claim is_permutation(result, effects.losses)
  claim result.sorted((one, another) => has_a_harder_month(one, another))
  claim keeps_ties(result, effects.losses, (one, another) => has_a_harder_month(one, another))

  var losses = effects.losses
  losses.sort_with((a, b) => worst_figure(a).height() > worst_figure(b).height())
  losses
}

spec fn has_a_harder_month(one: Loss, another: Loss) -> Bool {
  share.rank(worst_figure(one)) > share.rank(worst_figure(another))
}

pub fn months_over(loss: Loss, limit: Limit) -> List<Month> {
  claim every month: Month { result.has(month) == is_above(loss.share_in(month), limit) }

  // No limit is so high that it passes a month with nowhere to fish, or so low that it faults one
  // with no loss.
  claim every month: Month {
    (if loss.share_in(month) == :nearest(100) { result.has(month) })
      and (if loss.share_in(month) == :nearest(0) { not result.has(month) })
  }

  Month.all.filter(month => is_over(loss.share_in(month), limit))
}

pub spec fn is_ever_over(loss: Loss, limit: Int) -> Bool {
  any month in Month.all { is_above(loss.share_in(month), limit) }
}

pub fn groups_over(effects: Impact, limit: Limit) -> List<Loss> {
  claim every loss in effects.losses {
    if is_ever_over(loss, limit) { result.has(loss) }
  }

  claim every loss in result { effects.losses.has(loss) and is_ever_over(loss, limit) }
  claim result == ranked(effects).filter(loss => is_ever_over(loss, limit))

  ranked(effects).filter(loss => not months_over(loss, limit).is_empty())
}
