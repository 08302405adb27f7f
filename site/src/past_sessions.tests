// Suggestions keep out of a session whose day has passed, though she may still change it by hand.
import clock { FakeClock }
import test_tabs { BrowserTab, css, in_row, role, wait }
import ./pages { figures, open_with, salt_road, saved_in, titles_in, two_days }
import ./rules/fixtures { march }

with test_tabs

const footprints = "3m7 First Footprints needs a session"
const sail = "2m3 A Sail! brings in the whole brass section"

// Browsers are in UTC here.
fn wait_until(day: Int, time: Duration) { wait(march(day).start_of_day() + time - Clock.now()) }

fn open_example(day: Int, time: Duration) -> BrowserTab {
  wait_until(day, time)
  tab = open_with(salt_road())
  tab.click(css(".suggestions > button"))
  tab
}

fn offer(tab: BrowserTab, headline: Str) -> List<Text> {
  tab.texts(in_row(headline, css("footer > *")))
}

test "a session is suggested all through its day, and not once midnight has come" {
  set_time_limit(120s)
  tab = open_example(15, 23h + 30s)
  expect offer(tab, footprints) == ["Adds $325.92", "Place in Orchestra"]
  wait_until(15, 24h - 1s)
  expect offer(tab, footprints) == ["Adds $325.92", "Place in Orchestra"]
  expect tab.is_visible(sail)
  wait_until(16, 1s)
  expect offer(tab, footprints) == ["Adds $423.75", "Place in Finale"]
  expect not tab.is_visible(sail)
}

test "a better plan leaves yesterday's sessions as they are" {
  set_time_limit(120s)
  tab = open_example(16, 9h)
  before = (titles_in(tab, "Orchestra"), titles_in(tab, "Strings"))
  tab.click("Find a better plan")
  wait(1s)
  tab.click("Use this plan")
  expect (titles_in(tab, "Orchestra"), titles_in(tab, "Strings")) == before
  expect figures(tab)[3] == "39 of 40" and saved_in(tab).sessions == salt_road().sessions
}

test "a cue's dialog has no price for yesterday's sessions, though she may still choose one" {
  tab = open_example(16, 9h)
  tab.click("Edit 3m7 First Footprints")
  prices = tab.texts(css(".prospect"))
  expect prices[..2] == ["its day has passed", "its day has passed"]
  expect prices[2].starts_with("Adds $") and prices[3] == "Adds $423.75"
  tab.click(role(:radio, "Orchestra"))
  tab.click("Save")
  expect titles_in(tab, "Orchestra").last() == "First Footprints"
}

test "a later date opens a session again" {
  tab = open_example(16, 9h)
  expect offer(tab, footprints) == ["Adds $423.75", "Place in Finale"]
  tab.click("Edit Orchestra")
  tab.type("Date", "2027-03-17")
  tab.click("Save")
  expect offer(tab, footprints) == ["Adds $325.92", "Place in Orchestra"]
}

// Each of these takes cues into or out of Session 10, which is on March 8.
fn offer_on_the_8th(button: Str) -> BrowserTab {
  wait_until(8, 23h + 58m)
  tab = open_with(two_days())
  if button == "Use this plan" {
    tab.click("Find a better plan")
    wait(1s)
  }

  expect tab.is_visible(button)
  tab
}

const move_fanfare = in_row("Cue 4 brings in the whole brass section", "Move to Session 10")

test "an offer that's open at midnight is withdrawn" {
  button = each<Text>("Use this plan", move_fanfare)
  tab = offer_on_the_8th(button)
  wait_until(9, 1s)
  expect not tab.is_visible(button)
}

test "an offer from last night can't be taken as the computer wakes" with Clock = FakeClock() {
  button = each<Text>("Use this plan", move_fanfare)
  tab = offer_on_the_8th(button)
  Clock.jump_after(1s, 9h)
  wait(2s)
  tab.click(button)
  expect saved_in(tab) == two_days() and not tab.is_visible(button)
  expect tab.is_visible("That would change a session whose day has passed, so it wasn't done.")
}
