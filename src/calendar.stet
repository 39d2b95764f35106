// The months of the year, and how a set of them is written.

pub table Month | title: Str  | short: Str {
  january       | "January"   | "Jan"
  february      | "February"  | "Feb"
  march         | "March"     | "Mar"
  april         | "April"     | "Apr"
  may           | "May"       | "May"
  june          | "June"      | "Jun"
  july          | "July"      | "Jul"
  august        | "August"    | "Aug"
  september     | "September" | "Sep"
  october       | "October"   | "Oct"
  november      | "November"  | "Nov"
  december      | "December"  | "Dec"
}

pub fn whole_year() -> List<Month> { Month.all.map(month => month) }

pub fn is_whole_year(months: [Month]) -> Bool { Month.all.all(month => months.has(month)) }
