// Who's over the limit, in brief, for the map's screen and the comparison.
import extra/term_ui as ui
import extra/tui { Style }
import ./calendar
import ./hardship
import ./impact { Impact, Loss }
import ./limit { Limit }

// This wraps, so it leaves nobody out.
pub fn show_in_full(effects: Impact, limit: Limit) {
  over = hardship.groups_over(effects, limit)
  ui.text(in_full(over, limit), style: style_for(over))
}

pub fn show_on_one_row(effects: Impact, limit: Limit, columns: Size) {
  over = hardship.groups_over(effects, limit)
  ui.label(shortened(over, limit, columns), style: style_for(over))
}

fn style_for(over: [Loss]) -> Style {
  Style { color: if over.is_empty() { :green } else { :red } }
}

fn in_full(over: [Loss], limit: Limit) -> Text {
  claim every loss in over { result.contains(mention(loss, limit)) }

  if over.is_empty() { return "Nobody is over the {limit}% limit." }
  "Over the {limit}% limit: {over.map(loss => mention(loss, limit)).join(", ")}"
}

fn mention(loss: Loss, limit: Limit) -> Text {
  claim result.starts_with(loss.group)
  claim result.contains(calendar.brief(hardship.months_over(loss, limit)))

  "{loss.group} ({calendar.brief(hardship.months_over(loss, limit))})"
}

// Names as many of the first groups as fit, and counts the rest.
fn shortened(over: [Loss], limit: Limit, columns: Size) -> Text {
  whole = in_full(over, limit)
  if over.is_empty() or tui.display_width(whole) <= columns { return whole }

  var fitting = "Over the {limit}% limit: {over.size.with_noun("group", "groups")}"
  for named in 1..over.size {
    longer = "{in_full(over[..named], limit)} and {over.size - named} more"
    if tui.display_width(longer) > columns { break }
    fitting = longer
  }

  fitting
}
