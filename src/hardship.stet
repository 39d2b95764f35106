// The hardest months. All of this goes by the figures as they're shown, so that the meeting can
// check it against the table.
import ./calendar { Month }
import ./impact { Impact, Loss }
import ./share { Percent }

pub fn worst_figure(loss: Loss) -> Percent {
  claim any month in Month.all { loss.share_in(month) == result }
  claim every month: Month {
    if loss.share_in(month) is some(shown) { share.rank(shown) <= share.rank(result) }
  }

  Month.all.filter_map(month => loss.share_in(month)).max_by(shown => shown.height())
    else panic("every group fishes in some month")
}

pub fn worst_months(loss: Loss) -> List<Month> {
  claim every month: Month {
    result.has(month) == (loss.share_in(month) == worst_figure(loss))
  }

  worst = worst_figure(loss)
  Month.all.filter(month => loss.share_in(month) == worst)
}

// Highest worst figure first. Groups that show the same one stay in the map's order.
pub fn ranked(effects: Impact) -> List<Loss> {
  claim is_permutation(result, effects.losses)
  claim result.sorted((one, another) => has_a_harder_month(one, another))
  claim keeps_ties(result, effects.losses, (one, another) => has_a_harder_month(one, another))

  var losses = effects.losses
  losses.sort_with((a, b) => worst_figure(a).height() > worst_figure(b).height())
  losses
}

spec fn has_a_harder_month(one: Loss, another: Loss) -> Bool {
  share.rank(worst_figure(one)) > share.rank(worst_figure(another))
}
