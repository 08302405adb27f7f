import json
import test_tabs { BrowserTab, css, wait }
import ../pages { figures, open_with, two_days }
import ../rules/fixtures { cue, plan_of, session }

with test_tabs

fn search(tab: BrowserTab) {
  tab.click("Find a better plan")
  wait(1s)
}

test "the offer shows its figures, and changes nothing until it's taken" {
  tab = open_with(two_days())
  search(tab)

  // Everything fits in the second session, with four horns and six violins.
  expect tab.texts(css(".gains dt"))[0] == "Saves $1,560.00"

  // In the order 6, 5, 3, 1, 4, 2, none of them waits.
  expect tab.texts(css(".gains dd")) == ["$3,840.00 → $2,280.00", "15 min → 0 min"]
  expect tab.texts(css(".moves li")).sorted() == [
    "Cue 1 Session 10 → Session 20",
    "Cue 2 Session 10 → Session 20",
    "Cue 6 Not placed → Session 20",
  ]
  tab.click("Keep mine")
  expect figures(tab)[0] == "$3,840.00"

  search(tab)
  tab.click("Use this plan")
  expect (figures(tab)[0], figures(tab)[3]) == ("$2,280.00", "6 of 6")
  tab.click("Undo")
  expect figures(tab)[0] == "$3,840.00" and not tab.is_visible("Use this plan")
}

test "it says so if there's nothing better" {
  tab = open_with(plan_of([session(10, day: 8)], [cue(1, 10, horns: 1, session: 10)]))
  search(tab)
  expect tab.is_visible("No better plan was found.")
}

test "the offer is withdrawn if another tab changes the plan" {
  tab = open_with(two_days())
  search(tab)
  expect tab.is_visible("Use this plan")
  var changed = two_days()
  changed.remove_cue(6)
  tab.store(:local, "plan", json.encode(changed))
  expect not tab.is_visible("Use this plan")
  tab.store(:local, "plan", json.encode(two_days()))
  expect not tab.is_visible("Use this plan")
}

test "the offer names the cues that it couldn't help" {
  cues = [cue(1, 10, session: 10, ready: 9), cue(2, 10, ready: 9), cue(3, 10)]
  tab = open_with(plan_of([session(10, day: 8)], cues))
  search(tab)
  expect tab.texts(css(".moves li")) == ["Cue 3 Not placed → Session 10"]
  expect tab.is_visible("Still not placed: Cue 2.")
  expect tab.is_visible("Left where they were, without their parts: Cue 1.")
}
