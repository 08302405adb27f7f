import test_tabs { css, in_row, open_blank_tab, open_tab, role, wait }
import ./pages { cues_placed, fanfare, figures, open_with, total, two_days, visit_with }
import ./rules/fixtures { plan_of, session }

with test_tabs

test "a first visit opens the example" {
  tab = open_tab("/")
  expect tab.texts(css(".session h2")) == ["Orchestra", "Strings", "Chamber", "Finale"]
  expect cues_placed(tab) == "38 of 40"
}

test "the figures add up the sessions" {
  tab = open_with(two_days())
  expect tab.texts(css(".session .cost")) == ["$1,560.00", "$2,280.00"]
  expect tab.texts(css(".session .hired")) == ["6 players · 0 min idle", "10 players · 15 min idle"]
  expect figures(tab) == ["$3,840.00", "16", "15 min", "5 of 6"]
}

test "every screen fits a phone" {
  tab = open_tab("/")
  tab.resize(360, 740)
  for screen in ["Who plays when", "Call lists", "Cues", "Rates & rules", "Sessions"] {
    tab.click(role(:tab, screen))
    expect not tab.overflows_horizontally(css("html"))
  }
}

test "clicking and typing at random never breaks the page" {
  set_time_limit(120s)  // It takes 80 steps.
  open_with(two_days()).run_random_steps(80)
}

test "if the browser can't save, she's told, and can still work and undo" {
  tab = open_with(two_days())
  tab.set_storage_full(true)
  tab.click(in_row(fanfare, "Move to Session 10"))
  expect total(tab) == "$2,640.00" and tab.has_text(css("#notices"), "save")
  tab.click("Undo")
  expect total(tab) == "$3,840.00"
}

test "a page that's been left open shows what it would after a reload" {
  (zone, hours) = (each("Asia/Tokyo", "America/Los_Angeles"), each(7, 23, 50))
  tab = open_blank_tab()
  tab.set_time_zone(zone)
  visit_with(tab, plan_of([session(10, day: 1), session(20, day: 2)], []))
  wait(1h * hours + 5m)
  before = tab.screen()
  tab.reload()
  expect tab.screen() == before
}
