import test_tabs { css }
import ../pages { open_with, two_days }

with test_tabs

test "the stage fills a seat for each player hired, and rings those who play only one cue" {
  tab = open_with(two_days())
  first = `.session[aria-label="Session 10"]`
  expect tab.count(css(first + " circle")) == 10
  expect tab.count(css(first + " circle[data-family=brass]")) == 4
  expect tab.count(css(first + " circle[data-family=strings]")) == 2
  expect tab.count(css(first + " circle.once[data-family=brass]")) == 2
  expect tab.attribute(css(first + " .stage"), "aria-label") == "Hired: Horn 4, Violin 2"
  expect tab.count(css(first + ` circle[data-tip="Horn 2 plays in 2 cues"]`)) == 1
  expect tab.count(css(first + ` circle[data-tip="Violin 3 isn't hired"]`)) == 1
}

test "a cue that brings in players by itself is marked" {
  tab = open_with(two_days())
  expect tab.texts(css(".cue.burden b")) == ["Cue 1", "Cue 3", "Cue 4"]
  expect tab.texts(css(".cue.burden .badge"))
    == ["4 hired just for this", "3 hired just for this", "4 hired just for this"]
}
