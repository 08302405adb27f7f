// Dates as a spreadsheet saves them, such as 3/12/2027 or 14.3.27. Only she knows which number is
// the day.
import time { Date }

pub table DateOrder | label: Str    | leader: Str {
  day_first         | "Day first"   | "day"
  month_first       | "Month first" | "month"
}

pub data ShortDate { written: Text, first: Int, second: Int, year: Int }

// This goes by the form alone, so the date may not exist in either order.
pub fn parse(written: Str) -> ShortDate? {
  [first, second, year] =
    written.split(if written.has('/') { '/' } else { '.' }).list() else return none
  if first.size > 2 or second.size > 2 or year.size is not 2 | 4 { return none }
  century = if year.size == 2 { 2000 } else { 0 }
  ShortDate {
    written,
    first: try first.parse_digits(10),
    second: try second.parse_digits(10),
    year: century + try year.parse_digits(10),
  }
}

// Returns none if there's no such date.
pub fn ShortDate.date(self, order: DateOrder) -> Date? {
  match order {
    :day_first => Date.of(@year, @second, @first)
    :month_first => Date.of(@year, @first, @second)
  }
}
