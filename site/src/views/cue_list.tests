import test_tabs { BrowserTab, css }
import ../pages { open_with, rows_of, two_days }
import ../rules/score { Cue }

with test_tabs

fn open_list() -> BrowserTab {
  tab = open_with(two_days())
  tab.click("Cues")
  tab
}

test "the list has each cue's length, players, parts and session, and can be searched" {
  tab = open_list()
  expect rows_of(tab, ".cue-list").size == 6
  tab.type("Search the cues", "not placed")
  expect rows_of(tab, ".cue-list") == ["|Cue 6|10|1 1|Mon, Mar 1|Not placed"]
}

test "cues are listed by their numbers, with 1m10 after 1m9" {
  var plan = two_days()
  for at, slate in ["2m1", "1m10", "1m9", "10m1", "3m1", "1m1"] {
    plan.save_cue(Cue { ..plan.cues[at], slate })
  }

  tab = open_with(plan)
  tab.click("Cues")
  expect tab.texts(css("td[data-label=Number]")) == ["1m1", "1m9", "1m10", "2m1", "3m1", "10m1"]
}

test "the download begins with the mark by which Excel knows that it's UTF-8" {
  tab = open_list()
  tab.click("Download the cue sheet")
  expect tab.downloads()[0].body.starts_with("\u{feff}Number,")
}

test "a date for parts that's in another year says so" {
  tab = open_list()
  tab.click("Edit Cue 5")
  tab.type("Parts ready on", "2026-03-09")
  tab.click("Save")
  expect tab.texts(css(`td[data-label="Parts ready"]`))[3..5] == ["Mon, Mar 1", "Mon, Mar 9, 2026"]
}
