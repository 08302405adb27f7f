test "chairs may be in any order, with any spaces" {
  expect parse(" 3  1 12 ") == [3, 1, 12]
  expect parse(each("", " ", "0", " 00 ")) == []
}

test "anything that isn't distinct chairs is refused" {
  expect parse(each("1 1", "1 01", "0 1", "0 0", "-1", "1,2", "1-3", "1.5", "x", "9".repeat(30)))
    is none
}

test "chairs that are written read back" (numbers: Set<u8>) {
  chairs = numbers.map(number => Int(number) + 1)
  expect parse(write(chairs)) == chairs
}
