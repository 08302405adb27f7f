// Dates as a spreadsheet saves them, such as 3/12/2027 or 14.3.27. Only she knows which number is
// the day.

pub table DateOrder | label: Str {
  day_first         | "Day first"
  month_first       | "Month first"
}
