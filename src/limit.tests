test "every whole percentage from 1 to 99 is taken" {
  for number in 1..=99 {
    for typed in ["{number}", " {number} ", "{number}%", "0{number}"] {
      expect parse(typed) == number
    }
  }
}

test "an empty answer is no limit" { expect parse(each("", "  ")) is none }

test "anything else is refused with the reason" {
  expect parse(each("0", "100", "100%", "9".repeat(30))) fails Refused {
    reason: "The limit has to be from 1 to 99.",
  }

  expect parse(each("12.5", "half", "-5", "+5", "5 0", "%", "5%%", "1e1", "５")) fails Refused {
    reason: "The limit has to be a whole number, in digits, from 1 to 99.",
  }
}

test "a month is over when the figure that's shown is above the limit" {
  expect not is_over(share.percent(5049, 10_000), 50) and is_over(share.percent(505, 1000), 50)
  expect not is_over(:under_one, 1) and not is_over(none, 1) and not is_over(:nearest(99), 99)
  expect is_over(:over_99, 99) and is_over(:nearest(100), 99)
}
