// The most that the meeting agrees anyone may lose in a month.
import unicode
import ./share { Percent }

pub type Limit = Int where 1 <= it <= 99

pub data Refused { reason: Text }

// Reads the facilitator's answer. An empty one means no limit.
pub fn parse(typed: Str) -> Limit? {
  answer = unicode.trim(typed)
  if answer.is_empty() { return none }
  digits = answer.trim_suffix("%").trim_end()
  if digits.is_empty() or not digits.bytes.all(byte => byte.is_digit()) {
    fail Refused { reason: "The limit has to be a whole number, in digits, from 1 to 99." }
  }

  if digits.to_int() is some(number) and Limit.of(number) is some(limit) { return limit }
  fail Refused { reason: "The limit has to be from 1 to 99." }
}

// This goes by the figure that's shown, and a month with no share is never over.
pub fn is_over(shown: Percent?, limit: Limit) -> Bool {
  claim result == is_above(shown, limit)

  shown is some(figure) and figure.height() > Percent.nearest(limit).height()
}

pub spec fn is_above(shown: Percent?, limit: Int) -> Bool {
  figure = shown else return false
  match figure {
    :under_one => false
    :nearest(number) => number > limit
    :over_99 => true
  }
}
