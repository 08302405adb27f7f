import test_tabs { BrowserTab, css, open_tab }
import ../pages { figures, open_with, titles_in, two_days }
import ../rules/fixtures { cue, plan_of, session }
import ../rules/score { Session }

with test_tabs

// Lifts a cue by its handle, presses some keys, and leaves it held.
fn carry(tab: BrowserTab, name: Str, keys: [Str]) {
  tab.press_in("Move {name}", "space")
  for key in keys { tab.press(key) }
}

test "each cue shows its start, its length and its players" {
  tab = open_with(two_days())
  expect tab.texts(css(".session .time"))
    == ["10:00 · 40 min", "10:40 · 30 min", "10:00 · 45 min", "10:45 · 5 min", "11:00 · 20 min"]
  expect tab.texts(css(".forces [data-family=brass]")) == ["4", "2", "4"]
  expect tab.texts(css(".room")) == ["Ends 11:20, 2 h 40 min spare", "Ends 11:20, 2 h 40 min spare"]
}

test "a cue that's dragged to another session takes its players along, and stays after a reload" {
  tab = open_with(two_days())
  tab.drag(css(".cue b", text: "Cue 4"), css(".cue b", text: "Cue 1"))
  expect tab.count(css("dialog")) == 0
  tab.reload()
  expect titles_in(tab, "Session 20") == ["Cue 3", "Cue 5"]
  expect figures(tab)[..2] == ["$2,640.00", "12"]
}

test "the keys reorder a session, and Undo and Redo go back and forth" {
  tab = open_with(two_days())
  carry(tab, "Cue 3", ["down", "space"])
  expect titles_in(tab, "Session 20") == ["Cue 4", "Cue 3", "Cue 5"]
  tab.press("ctrl+z")
  expect titles_in(tab, "Session 20") == ["Cue 3", "Cue 4", "Cue 5"] and tab.is_disabled("Undo")
  tab.click("Redo")
  expect titles_in(tab, "Session 20") == ["Cue 4", "Cue 3", "Cue 5"]
}

test "the hint to drag cues in takes no room in a list that has some" {
  tab = open_with(two_days())
  expect tab.bounding_box(css(".tray li")).y - tab.bounding_box(css(".tray ul")).y < 10.0
}

test "a move that's given up changes nothing" {
  tab = open_with(two_days())
  carry(tab, "Cue 3", ["down", "escape"])
  expect titles_in(tab, "Session 20") == ["Cue 3", "Cue 4", "Cue 5"] and tab.is_disabled("Undo")
}

test "a cue can be dragged out of its session" {
  tab = open_with(two_days())
  tab.drag(css(".cue b", text: "Cue 4"), css(".cue b", text: "Cue 6"))
  expect figures(tab) == ["$2,640.00", "12", "0 min", "4 of 6"]
}

test "a session that runs over, overlaps another or is too soon for a cue's parts says so" {
  sessions = [session(10, day: 8, length: 60), Session { ..session(20, day: 8), start: 630 }]
  tab = open_with(plan_of(sessions, [cue(1, 65, violins: 1, session: 10, ready: 9)]))
  expect tab.texts(css(".room")) == ["Runs 15 min over", "Empty, so it costs nothing"]
  expect tab.texts(css(".clash")) == ["Overlaps Session 20", "Overlaps Session 10"]
  expect tab.texts(css(".cue .badge")) == ["No parts until Tue, Mar 9"]
}

test "two tabs keep each other's moves, and neither can undo the other's" {
  first = open_with(two_days())
  second = open_tab("/")
  carry(first, "Cue 3", ["down", "space"])
  carry(second, "Cue 1", ["down", "space"])
  for tab in [first, second] {
    expect titles_in(tab, "Session 10") == ["Cue 2", "Cue 1"]
    expect titles_in(tab, "Session 20") == ["Cue 4", "Cue 3", "Cue 5"]
  }

  expect first.is_disabled("Undo")
}

test "a cue lands in the session that it's dropped on, when sessions were added out of order" {
  cues = [cue(1, 10, session: 10), cue(2, 10, session: 20), cue(3, 10)]
  tab = open_with(plan_of([session(20, day: 9), session(10, day: 8)], cues))
  tab.drag(css(".cue b", text: "Cue 3"), css(".cue b", text: "Cue 1"))
  expect titles_in(tab, "Session 10").sorted() == ["Cue 1", "Cue 3"]
}

test "a cue that's lifted and put back isn't opened" {
  tab = open_with(two_days())
  title = css(".cue b", text: "Cue 4")
  tab.point_at(title, 5.0, 5.0)
  tab.pointer_down()
  tab.point_at(title, 25.0, 5.0)
  tab.pointer_up()
  expect tab.count(css("dialog")) == 0 and tab.is_disabled("Undo")
}

test "the gauge shows how much of the room's time is used" {
  tab = open_with(plan_of([session(10, day: 8, length: 120)], [cue(1, 30, session: 10)]))
  used = tab.bounding_box(css(".gauge div")).width / tab.bounding_box(css(".gauge")).width
  expect (used * 100.0).round() == 25.0
}

test "a cue that's just been dragged can be edited, and stays where it was dropped" {
  tab = open_with(two_days())
  tab.drag(css(".cue b", text: "Cue 4"), css(".cue b", text: "Cue 1"))
  tab.click("Edit Cue 4")
  tab.type("Title", "Fanfare")
  tab.click("Save")
  expect titles_in(tab, "Session 10").has("Fanfare")
}
