// How a part of a whole is shown. Rounding never turns "some" into "none", or "most" into "all".

// Scales the part to the nearest of `steps` equal steps, but keeps the two ends for none and all.
pub fn scaled(part: Int, whole: Int, steps: Size) -> Size {
  require 0 <= part <= whole, steps >= 2
  claim result <= steps
  claim (result == 0) == (part == 0)
  claim (result == steps) == (0 < part and part == whole)

  if part == 0 { return 0 }
  if part == whole { return steps }
  nearest = (i128(part) * steps + whole / 2) / whole
  Int(nearest.clamp(1, i128(steps) - 1))
}

pub fn percent(part: Int, whole: Int) -> Text {
  if 0 < i128(part) * 100 < whole { return "<1%" }
  if 0 < i128(whole - part) * 100 < whole { return ">99%" }
  "{scaled(part, whole, 100)}%"
}

expect [0, 1, 10, 335, 990, 991, 1000].map(part => percent(part, 1000))
  == ["0%", "<1%", "1%", "34%", "99%", ">99%", "100%"]

expect percent(0, 0) == "0%"
expect [0, 1, 500, 999, 1000].map(part => scaled(part, 1000, 10)) == [0, 1, 5, 9, 10]
