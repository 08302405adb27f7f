// Suggestions keep out of a session whose day has passed, though she may still change it by hand.
import test_tabs { BrowserTab, css, in_row, open_blank_tab, role, wait }
import time { Date }
import ./desk { Calendar }
import ./pages {
  cues_placed, fanfare, find_better_plan, sail, salt_road, saved_in, show_hidden_suggestions,
  take_better_plan, titles_in, two_days, visit_with,
}
import ./rules/fixtures { cue, march, plan_of, session }
import ./rules/plan { Plan }

with test_tabs

const footprints = "3m7 First Footprints needs a session"

// This is a day of March, and a time in UTC.
fn wait_until(day: Int, time: Duration) { wait(march(day).start_of_day() + time - Clock.now()) }

// The tab is opened before the wait, which its clock would otherwise count twice.
fn open_on(day: Int, time: Duration, saved: Plan, zone: Str = "UTC") -> BrowserTab {
  tab = open_blank_tab()
  tab.set_time_zone(zone)
  wait_until(day, time)
  visit_with(tab, saved)
  tab
}

fn open_example(day: Int, time: Duration) -> BrowserTab {
  tab = open_on(day, time, salt_road())
  show_hidden_suggestions(tab)
  tab
}

fn offer(tab: BrowserTab, headline: Str) -> List<Text> {
  tab.texts(in_row(headline, css("footer > *")))
}

test "a session is suggested all through its day, and not once midnight has come" {
  tab = open_example(15, 23h + 30s)
  expect offer(tab, footprints) == ["Adds $325.92", "Place in Orchestra"]
  wait_until(15, 24h - 1s)
  expect offer(tab, footprints) == ["Adds $325.92", "Place in Orchestra"]
  expect tab.is_visible(sail)
  wait_until(16, 1s)
  expect offer(tab, footprints) == ["Adds $423.75", "Place in Finale"]
  expect not tab.is_visible(sail)
}

test "a better plan leaves yesterday's sessions as they are" {
  set_time_limit(120s)  // It searches a full score.
  tab = open_example(16, 9h)
  before = (titles_in(tab, "Orchestra"), titles_in(tab, "Strings"))
  take_better_plan(tab)
  expect (titles_in(tab, "Orchestra"), titles_in(tab, "Strings")) == before
  expect cues_placed(tab) == "39 of 40" and saved_in(tab).sessions == salt_road().sessions
}

test "a cue's dialog has no price for yesterday's sessions, though she may still choose one" {
  tab = open_example(16, 9h)
  tab.click("Edit 3m7 First Footprints")
  prices = tab.texts(css(".prospect"))
  expect prices[..2] == ["its day has passed", "its day has passed"]
  expect prices[2].starts_with("Adds $") and prices[3] == "Adds $423.75"
  tab.click(role(:radio, "Orchestra"))
  tab.click("Save")
  expect titles_in(tab, "Orchestra").last() == "First Footprints"
}

test "a later date opens a session again" {
  tab = open_example(16, 9h)
  expect offer(tab, footprints) == ["Adds $423.75", "Place in Finale"]
  tab.click("Edit Orchestra")
  tab.type("Date", "2027-03-17")
  tab.click("Save")
  expect offer(tab, footprints) == ["Adds $325.92", "Place in Orchestra"]
}

// Each of these takes cues into or out of Session 10, which is on March 8.
fn offer_on_the_8th(button: Str) -> BrowserTab {
  tab = open_on(8, 23h + 58m, two_days())
  if button == "Use this plan" { find_better_plan(tab) }
  expect tab.is_visible(button)
  tab
}

const move_fanfare = in_row(fanfare, "Move to Session 10")

test "an offer that's open at midnight is withdrawn" {
  button = each<Text>("Use this plan", move_fanfare)
  tab = offer_on_the_8th(button)
  wait_until(9, 1s)
  expect not tab.is_visible(button)
}

shared type FakeCalendar { date: Date = march(8) }

FakeCalendar is Calendar {
  fn today(self) -> Date { @date }
}

test "an offer from last night can't be taken as the computer wakes"
    with Calendar = FakeCalendar {} {
  button = each<Text>("Use this plan", move_fanfare)
  tab = offer_on_the_8th(button)
  Calendar.date = march(9)
  tab.click(button)
  expect saved_in(tab) == two_days() and not tab.is_visible(button)
  expect tab.is_visible("That would change a session whose day has passed, so it wasn't done.")
}

test "a search just after the computer wakes knows what day it is" with Calendar = FakeCalendar {} {
  tab = offer_on_the_8th("Find a better plan")
  Calendar.date = march(9)
  find_better_plan(tab)
  expect tab.texts(css(".moves li")) == ["Cue 6 Not placed → Session 20"]
}

test "an offer that leaves yesterday's sessions alone is still good after midnight" {
  cues = [cue(1, 10, session: 10), cue(2, 10, ready: 9)]
  tab = open_on(8, 23h + 58m, plan_of([session(10, day: 8), session(20, day: 9)], cues))
  find_better_plan(tab)
  wait_until(9, 5m)
  tab.click("Use this plan")
  expect saved_in(tab).cues.map(it => it.session) == [some(10), some(20)]
}

test "the day is the browser's own, and not that in UTC" {
  (zone, day, time, label) = each(
    ("Asia/Tokyo", 8, 16h, "Place in Session 20"),
    ("America/Los_Angeles", 9, 7h, "Place in Session 10"),
  )
  cues = [cue(1, 10, horns: 1, session: 10), cue(2, 10, horns: 1)]
  tab = open_on(day, time, plan_of([session(10, day: 8), session(20, day: 9)], cues), zone: zone)
  expect tab.texts(css(".suggestion button")) == [label]
}

test "each reason that's given for a past session says that its day has passed" {
  sessions = [session(10, day: 8, length: 5), session(20, day: 9), session(30, day: 10)]
  cues = [cue(1, 10, session: 10, ready: 9), cue(2, 10, ready: 11)]
  tab = open_on(9, 9h, plan_of(sessions, cues))
  stuck = "the cue is in a session whose day has passed"
  expect tab.texts(css(".excuses")) == [
    "There's nowhere better. Session 20: {stuck}. Session 30: {stuck}.",
    "Its day has passed, so no move is suggested.",
    "There's nowhere better. Session 10: its day has passed. Session 20: parts not ready. Session 30: parts not ready.",
  ]
  tab.click("Edit Cue 1")
  tab.type("Horn", "1")
  expect tab.texts(css(".prospect")) == ["here now · Adds $300.00", stuck, stuck]
}
