import test_tabs { css, open_tab }
import ./pages { figures, open_with, two_days }

with test_tabs

test "a first visit opens the example" {
  tab = open_tab("/")
  expect tab.texts(css(".session h2")) == ["Orchestra", "Strings", "Chamber", "Finale"]
  expect figures(tab)[3] == "38 of 40"
}

test "the figures add up the sessions" {
  tab = open_with(two_days())
  expect tab.texts(css(".session .cost")) == ["$1,560.00", "$2,280.00"]
  expect tab.texts(css(".session .hired")) == ["6 players · 0 min idle", "10 players · 15 min idle"]
  expect figures(tab) == ["$3,840.00", "16", "15 min", "5 of 6"]
}
