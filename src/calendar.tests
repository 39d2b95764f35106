expect brief([:january, :may, :november, :december, :february]) == "May, Nov-Feb"
expect brief(whole_year()) == "all year"
expect brief([]) == "no months"

expect parse("december - Feb, FEB") == [:january, :february, :december]
expect parse("All year") == whole_year()

test "what isn't a list of months is refused" {
  expect parse(each("", "Jan,", "Jan-", "Jan-Feb-Mar", "Janu", "Jan Feb")) is none
}

test "every set of months reads back as it was written" {
  for bits in 1..4096 {
    months = Month.all.filter(month => ((bits >> Int(month)) & 1) == 1)
    expect parse(brief(months)) == months
  }
}
