import ./fixtures { session }

test "a time is on the 24-hour clock, and is marked if it's past midnight" {
  morning = session(1, day: 8)
  expect [0, 185, 839, 845].map(it => clock(morning, it)) == ["10:00", "13:05", "23:59", "00:05+1"]
}

test "a time agrees with a clock that ticks for three days" {
  late = Session { ..session(1, day: 8), start: 23 * 60 + 58 }
  var days = 0, hour = 23, minute = 58
  for elapsed in 0..3 * 24 * 60 {
    mark = if days == 0 { "" } else { "+{days}" }
    expect clock(late, elapsed) == "{hour.zero_pad(2)}:{minute.zero_pad(2)}{mark}"
    minute += 1
    if minute == 60 { (hour, minute) = (hour + 1, 0) }
    if hour == 24 { (days, hour) = (days + 1, 0) }
  }
}

test "a length leaves out the parts that are zero" {
  expect [0, 59, 60, 135].map(length) == ["0 min", "59 min", "1 h", "2 h 15 min"]
}
