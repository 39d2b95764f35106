import ./samples { even_loss }

fn drawn(runs: [Run]) -> Text { runs.map(run => run.text).join("") }

expect drawn(for_cover(Cover { total: 20, protected: 10, fully_protected: 4 }, 15))
  == "██▒▒▒·····  50%"

expect drawn(for_cover(Cover { total: 0, protected: 0, fully_protected: 0 }, 15))
  == "none on the map"

test "a tiny loss still shows, and a tiny remainder too" {
  loss = even_loss("G", 1, 9000)
  expect drawn(for_loss(loss, 10)) == "█····  <1%"
  expect drawn(for_loss(Loss { ..loss, lost_grams: 8999 }, 10)) == "████· >99%"
}

test "a stranded group's bar is red" {
  loss = even_loss("G", 4000, 9000)
  expect for_loss(loss, 10)[0].style.color == :yellow
  expect for_loss(Loss { ..loss, stranded_months: [:may] }, 10)[0].style.color == :red
}
