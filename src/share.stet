// How a part of a whole is shown. Rounding never turns "some" into "none", or "most" into "all".

// Scales the part to the nearest of `steps` equal steps, but keeps the two ends for none and all.
pub fn scaled(part: Int, whole: Int, steps: Size) -> Size {
  require 0 <= part <= whole, steps >= 2
  claim result <= steps
  claim (result == 0) == (part == 0)
  claim (result == steps) == (0 < part and part == whole)

  // It's never a step away from the truth, nor over half of one unless it's next to an end.
  claim if whole > 0 { (result * whole - part * steps).abs() < whole }
  claim if 1 < result < steps - 1 { (result * whole - part * steps).abs() * 2 <= whole }

  if part == 0 { return 0 }
  if part == whole { return steps }
  nearest = (i128(part) * steps + whole / 2) / whole
  Int(nearest.clamp(1, i128(steps) - 1))
}

// A share as the meeting sees it.
pub type Percent = under_one | nearest(Int) | over_99

Percent is Shown {
  fn text(self) -> Text {
    match self {
      :under_one => "<1%"
      :nearest(number) => "{number}%"
      :over_99 => ">99%"
    }
  }
}

pub fn percent(part: Int, whole: Int) -> Percent {
  require 0 <= part <= whole
  claim is_right_percent(result, part, whole)
  claim (result == :nearest(0)) == (part == 0)
  claim (result == :nearest(100)) == (0 < part and part == whole)

  if 0 < i128(part) * 100 < whole { return :under_one }
  if 0 < i128(whole - part) * 100 < whole { return :over_99 }
  :nearest(scaled(part, whole, 100))
}

// A half rounds up.
pub spec fn is_right_percent(shown: Percent, part: Int, whole: Int) -> Bool {
  is_near_none = 0 < part * 100 < whole
  is_near_all = 0 < (whole - part) * 100 < whole
  match shown {
    :under_one => is_near_none
    :over_99 => is_near_all
    :nearest(number) if whole == 0 => number == 0
    :nearest(number) => not is_near_none
      and not is_near_all
      and (number * 2 - 1) * whole <= part * 200 < (number * 2 + 1) * whole
  }
}

// A number that's higher for a higher figure. <1% comes between 0% and 1%, and so on.
pub fn Percent.height(self) -> i128 {
  claim result == rank(self)

  match self {
    :under_one => 1
    :nearest(number) => i128(number) * 2
    :over_99 => 199
  }
}

// Puts percentages in order, by counting in halves.
pub spec fn rank(shown: Percent) -> Int {
  match shown {
    :under_one => 1
    :nearest(number) => number * 2
    :over_99 => 199
  }
}

// A larger share never shows as a smaller percentage. The shares are a of b, and c of d.
pub proof fn rounding_keeps_the_order(
  small: Percent,
  a: Int,
  b: Int,
  large: Percent,
  c: Int,
  d: Int,
) {
  require 0 <= a <= b, b > 0, is_right_percent(small, a, b)
  require 0 <= c <= d, d > 0, is_right_percent(large, c, d)
  require a * d <= c * b

  claim rank(small) <= rank(large)

  // The larger share is past each mark that the smaller is: 0%, 1%, 99%, 100% and its own rounding.
  passes_the_same_marks(0, a, b, c, d)
  passes_the_same_marks(2, a, b, c, d)
  passes_the_same_marks(198, a, b, c, d)
  passes_the_same_marks(200, a, b, c, d)
  passes_the_same_marks(rank(small) - 1, a, b, c, d)
}

// The mark is in halves of a percent.
proof fn passes_the_same_marks(mark: Int, a: Int, b: Int, c: Int, d: Int) {
  require b > 0, d > 0, a * d <= c * b

  claim if mark * b <= a * 200 { mark * d <= c * 200 }
  claim if mark * b < a * 200 { mark * d < c * 200 }
}

expect [0, 1, 10, 335, 990, 991, 1000].map(part => percent(part, 1000).text())
  == ["0%", "<1%", "1%", "34%", "99%", ">99%", "100%"]

expect percent(0, 0).text() == "0%"
expect [0, 1, 500, 999, 1000].map(part => scaled(part, 1000, 10)) == [0, 1, 5, 9, 10]

test "no two percentages look the same" {
  shown = List.filled_by(1001, part => percent(part, 1000))
  expect Set.of(shown).size == 103 and Set.of(shown.map(share => share.text())).size == 103
}
