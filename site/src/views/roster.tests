import test_tabs
import ../pages { open_rates, rows_of, saved_in, total, two_days }

with test_tabs

test "a new rate changes the minimum fee and the total" {
  tab = open_rates(two_days())
  tab.click("Edit Horn")
  tab.type("Hourly rate", "110.01")
  tab.type("Players' names", "Ana\n Bo \n")
  tab.click("Save")
  expect rows_of(tab, ".sheet")
    == ["Horn|Brass|$110.01|$330.03|Ana, Bo", "Violin|Strings|$60.00|$180.00|"]
  expect total(tab) == "$4,080.24"
}

test "the list has a column of agreed fees just while some instrument has one" {
  tab = open_rates(two_days())
  for (typed, rows) in [
    ("900", ["Horn|Brass|$100.00|$300.00|$900.00|", "Violin|Strings|$60.00|$180.00||"]),
    ("0", ["Horn|Brass|$100.00|$300.00|$0.00|", "Violin|Strings|$60.00|$180.00||"]),
    (each("", " "), ["Horn|Brass|$100.00|$300.00|", "Violin|Strings|$60.00|$180.00|"]),
  ] {
    tab.click("Edit Horn")
    tab.type("Agreed fee", typed)
    tab.click("Save")
    expect rows_of(tab, ".sheet") == rows.map(row => Text(row))
  }

  expect saved_in(tab) == two_days()
}
