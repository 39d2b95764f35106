// The months of the year, and how a set of them is written.

pub table Month | title: Str  | short: Str {
  january       | "January"   | "Jan"
  february      | "February"  | "Feb"
  march         | "March"     | "Mar"
  april         | "April"     | "Apr"
  may           | "May"       | "May"
  june          | "June"      | "Jun"
  july          | "July"      | "Jul"
  august        | "August"    | "Aug"
  september     | "September" | "Sep"
  october       | "October"   | "Oct"
  november      | "November"  | "Nov"
  december      | "December"  | "Dec"
}

// One value for each month, from January to December.
pub type ByMonth<T> = List<T> where it.size == 12

pub fn whole_year() -> List<Month> { Month.all.map(month => month) }

pub fn is_whole_year(months: [Month]) -> Bool { Month.all.all(month => months.has(month)) }

fn Month.next(self) -> Month { Month.all[(Int(self) + 1) % 12] }

fn Month.previous(self) -> Month { Month.all[(Int(self) + 11) % 12] }

// An unbroken run of months, which may cross the new year.
pub data Season { first: Month, last: Month }

pub fn Season.months(self) -> List<Month> {
  var months: List<Month> = [@first], month = @first
  while month != @last {
    month = month.next()
    months.push(month)
  }

  months
}

// Groups the months into as few runs as possible.
pub fn seasons(months: [Month]) -> List<Season> {
  if is_whole_year(months) { return [Season { first: :january, last: :december }] }

  Month.all.filter(month => months.has(month) and not months.has(month.previous())).map(first => {
    var last = first
    while months.has(last.next()) { last = last.next() }
    Season { first, last }
  })
}

// Writes months as a map file does, such as "May, Nov-Feb" or "all year".
pub fn brief(months: [Month]) -> Text {
  if months.is_empty() { return "no months" }
  if is_whole_year(months) { return "all year" }

  seasons(months)
    .map(season => {
      if season.first == season.last { return "{season.first.short}" }
      "{season.first.short}-{season.last.short}"
    })
    .join(", ")
}

// Reads what `brief` writes, and full names too. Returns none unless it names at least one month.
pub fn parse(text: Str) -> List<Month>? {
  if text.trim().equals_no_case_ascii("all year") { return whole_year() }

  var named = List<Month>()
  for item in text.split(',') {
    (first, last) = item.cut('-')
    season = Season { first: try parse_month(first), last: try parse_month(last else first) }
    named.append(season.months())
  }

  Month.all.filter(month => named.has(month))
}

fn parse_month(text: Str) -> Month? {
  name = text.trim()
  copy Month.all.first_where(month => {
    name.equals_no_case_ascii(month.short) or name.equals_no_case_ascii(month.title)
  })
}
