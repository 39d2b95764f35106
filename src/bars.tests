import ./samples { even_loss }

fn drawn(runs: [Run]) -> Text { runs.map(run => run.text).join("") }

expect drawn(for_cover(Cover { total: 20, protected: 10, fully_protected: 4 }, 15))
  == "██▒▒▒·····  50%"

expect drawn(for_cover(Cover { total: 0, protected: 0, fully_protected: 0 }, 15))
  == "none on the map"

test "a tiny loss still shows, and a tiny remainder too" {
  loss = even_loss("G", 1, 9000)
  expect drawn(for_loss(loss, 10)) == "█····  <1%"
  expect drawn(for_loss(Loss { ..loss, lost_grams: 8999 }, 10)) == "████· >99%"
}

test "a stranded group's bar is red" {
  loss = even_loss("G", 4000, 9000)
  expect for_loss(loss, 10)[0].style.color == :yellow
  expect for_loss(Loss { ..loss, stranded_months: [:may] }, 10)[0].style.color == :red
}

test "what's laid out fits its rows, and a bar is left out only for lack of room" (
  sizes: List<Bool>,
  width: u8,
  height: u8,
) {
  (columns, rows) = (Int(width) % 50, count_rows + Int(height) % 30)
  bar_heights = sizes.map(is_tall => if is_tall { 3 } else { 1 })
  losses = List.filled_by(sizes.size, at => even_loss("Crew{at}", 1, 10))
  effects = Impact { ..impact.assess(samples.cove(), []), losses }
  layout = share_out(effects, bar_heights, columns, rows)

  used = layout.habitat.sum(part => part.height(columns))
    + Int(layout.has_groups_heading)
    + bar_heights[..layout.bars].sum()
    + Int(layout.bars < losses.size)
    + (layout.verdict.map(verdict => text_height(verdict, columns)) else 0)
  expect used <= rows
  if bar_heights.get(layout.bars) is some(next) {
    expect used + next - Int(layout.bars + 1 == losses.size) > rows
  }
}
