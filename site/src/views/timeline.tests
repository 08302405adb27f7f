import test_tabs { BrowserTab, css }
import ../pages { open_with, two_days }
import ../rules/fixtures { session }

with test_tabs

fn open_chart(name: Str) -> BrowserTab {
  tab = open_with(two_days())
  tab.click("Who plays when")
  tab.click(name)
  tab
}

test "each lane has its players, their release and their idle time" {
  tab = open_chart("Session 20")
  expect tab.texts(css(".lane .name")) == ["Horn 1–4", "Violin 1–3", "Violin 4–6"]
  expect tab.texts(css(".lane .figure")) == ["10:50", "0 min", "11:20", "5 min", "10:45", "0 min"]
  expect tab.texts(css("time")) == ["10:00", "11:00", "12:00", "13:00"]
  tab.click("All")
  expect tab.count(css(".chart")) == 2
}

// Where an element is drawn, in minutes of a four-hour session.
fn drawn_minutes(tab: BrowserTab, selector: Str) -> (F64, F64) {
  (track, box) = (tab.bounding_box(css(".ruler .track")), tab.bounding_box(css(selector)))
  scale = 240.0 / track.width
  (((box.x - track.x) * scale).round(), ((box.x + box.width - track.x) * scale).round())
}

test "the bars are drawn at their times" {
  tab = open_chart("Session 20")
  expect drawn_minutes(tab, "[data-family=brass] .playing") == (45.0, 50.0)
  expect drawn_minutes(tab, "[data-family=brass] .released") == (50.0, 225.0)
  expect drawn_minutes(tab, ".lane .idle") == (45.0, 50.0)
  expect drawn_minutes(tab, ".backdrop .pause") == (50.0, 60.0)
  expect drawn_minutes(tab, ".slot:last-child") == (60.0, 80.0)
}

test "if the chosen session is removed, the others are shown" {
  tab = open_chart("Session 20")
  tab.click("Sessions")
  tab.click("Edit Session 20")
  tab.click("Remove")
  tab.click("Who plays when")
  expect tab.texts(css(".lane .name")) == ["Horn 1–2", "Horn 3–4", "Violin 1–2"]
}

test "the time past the end of the room's is shaded" {
  var plan = two_days()
  plan.save_session(session(20, day: 9, length: 60))
  tab = open_with(plan)
  tab.click("Who plays when")
  tab.click("Session 20")

  // The chart now spans the 80 minutes that the session runs, and this is the last quarter.
  expect drawn_minutes(tab, ".overrun") == (180.0, 240.0)
}
