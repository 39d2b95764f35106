fn drawn(runs: [Run]) -> Text { runs.map(run => run.text).join("") }

expect drawn(for_cover(Cover { total: 20, protected: 10, fully_protected: 4 }, 15))
  == "██▒▒▒·····  50%"

expect drawn(for_cover(Cover { total: 0, protected: 0, fully_protected: 0 }, 15))
  == "none on the map"

test "a tiny loss still shows, and a tiny remainder too" {
  loss = Loss { group: "G", usual_grams: 9000, lost_grams: 1, stranded_months: [] }
  expect drawn(for_loss(loss, 10)) == "█····  <1%"
  expect drawn(for_loss(Loss { ..loss, lost_grams: 8999 }, 10)) == "████· >99%"
}

test "a stranded group's bar is red" {
  loss = Loss { group: "G", usual_grams: 9000, lost_grams: 4000, stranded_months: [] }
  expect for_loss(loss, 10)[0].style.color == :yellow
  expect for_loss(Loss { ..loss, stranded_months: [:may] }, 10)[0].style.color == :red
}
