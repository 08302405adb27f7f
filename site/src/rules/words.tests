import ./fixtures { session }

test "a time is on the 24-hour clock, and is marked if it's past midnight" {
  morning = session(1, day: 8)
  expect [0, 185, 839, 845].map(it => clock(morning, it)) == ["10:00", "13:05", "23:59", "00:05+1"]
}

test "a length leaves out the parts that are zero" {
  expect [0, 59, 60, 135].map(length) == ["0 min", "59 min", "1 h", "2 h 15 min"]
}
