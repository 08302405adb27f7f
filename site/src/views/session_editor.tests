import test_tabs { css, wait }
import ../pages { figures, lock, open_with, saved_in, total, two_days }
import ../rules/fixtures { plan_of, session }

with test_tabs

test "a new session takes its place by date, and may run past midnight" {
  tab = open_with(two_days())
  tab.click("Add session")
  expect tab.value("Date") == "2027-03-10"
  tab.type("Name", "Night")
  tab.type("Date", "2027-03-08")
  tab.type("Starts at", "22:30")
  tab.type("Room is free until", "01:00")
  tab.click("Save")
  expect tab.texts(css(".session h2")) == ["Session 10", "Night", "Session 20"]
  expect tab.texts(css(".when"))[1] == "Mon, Mar 8 · 22:30–01:00+1"
  expect total(tab) == "$3,840.00"
}

test "renaming a session keeps its day, its hours and its lock" {
  night = Session { ..session(20, day: 9, length: 155), start: 22 * 60 + 30, is_locked: true }
  var plan = two_days()
  plan.save_session(night)
  tab = open_with(plan)
  tab.click("Edit Session 20")
  tab.type("Name", "Night")
  tab.click("Save")
  plan.save_session(Session { ..night, name: "Night" })
  expect saved_in(tab) == plan
}

test "a session needs a name, a date and some time" {
  tab = open_with(two_days())
  (field, text) = each(("Name", " "), ("Date", ""), ("Room is free until", "10:00"))
  tab.click("Edit Session 10")
  tab.type(field, text)
  tab.click("Save")
  expect tab.is_visible("Edit session")
  tab.press("escape")
  expect not tab.is_visible("Edit session") and tab.is_disabled("Undo")
}

test "bringing a session forward shows which parts will be late" {
  tab = open_with(two_days())
  tab.click("Edit Session 20")
  tab.type("Date", "2027-03-05")
  tab.click("Save")
  expect tab.texts(css(".cue .badge.danger")) == ["No parts until Tue, Mar 9"]
  expect tab.is_visible("Cue 5 won't have its parts in time")
}

test "nothing is suggested for a locked session" {
  tab = open_with(two_days())
  lock(tab, "Session 10")
  expect tab.texts(css(".excuses")).has("There's nowhere better. Session 10: locked.")
  expect tab.texts(css(".suggestion button")).all(label => not label.contains("Session 10"))
}

test "removing a session keeps its cues" {
  tab = open_with(two_days())
  tab.click("Edit Session 10")
  tab.click("Remove")
  expect tab.texts(css(".tray .cue b")) == ["Cue 1", "Cue 2", "Cue 6"]
  expect figures(tab) == ["$2,280.00", "10", "15 min", "3 of 6"]
}

const passed_note = "Its day has passed, so suggestions leave it alone."

test "a session in the past says so, whether or not it's locked" {
  tab = open_with(two_days())
  expect not tab.is_visible(passed_note)
  tab.click("Edit Session 10")
  tab.type("Date", "2020-01-06")
  tab.click("Save")
  expect tab.is_visible(passed_note)
  tab.click("Edit Session 10")
  expect not tab.is_checked("Lock it, so no suggestion changes it")
  tab.click("Lock it, so no suggestion changes it")
  tab.click("Save")
  expect tab.is_visible(passed_note)
}

test "a page that's left open notices that a session's day has passed" {
  tab = open_with(plan_of([session(10, day: 1)], []))
  expect not tab.is_visible(passed_note)
  wait(24h)
  expect tab.is_visible(passed_note)
}
