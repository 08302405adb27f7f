import json
import test_tabs { css, open_blank_tab, open_tab, role }
import ../pages { cues_placed, figures, open_file, open_with, two_days }

with test_tabs

test "a plan can be made from nothing" {
  tab = open_tab("/")
  tab.click("start your own plan")
  expect figures(tab) == ["$0.00", "0", "0 min", "0 of 0"] and tab.is_disabled("Find a better plan")
  hints = [
    ("Who plays when", "Add a session to see"),
    ("Call lists", "once it has some cues"),
    ("Cues", "There are no cues yet"),
    ("Sessions", "There are no sessions yet"),
  ]
  for (screen, hint) in hints {
    tab.click(role(:tab, screen))
    expect tab.has_text(css("main"), hint)
  }

  tab.click("Add session")
  tab.click("Save")
  tab.click("Add cue")
  tab.type("Title", "Theme")
  tab.type("Parts ready on", "2027-03-01")
  tab.type("Harp", "1")
  tab.click("Save")
  tab.click("Place in Session 1")

  // That's three hours of the harp at $141.25, and of the room at $425.
  expect figures(tab) == ["$1,698.75", "1", "0 min", "1 of 1"]
}

test "her own plan is only replaced once she agrees, and her rates are kept" {
  tab = open_with(two_days())
  for (answer, placed) in [("Cancel", "5 of 6"), ("Replace", "0 of 0")] {
    tab.click("New plan")
    tab.click("An empty plan, with these rates")
    tab.click(answer)
    expect cues_placed(tab) == placed
  }

  tab.click("Rates & rules")
  expect tab.value("Room rate") == "0.00" and tab.is_visible("$300.00")
}

test "a plan that's saved to a file opens in another browser" {
  tab = open_with(two_days())
  tab.click("Save to a file")
  elsewhere = open_tab("/", browser: "laptop")
  open_file(elsewhere, tab.downloads()[0].body)
  expect figures(elsewhere) == figures(tab)
}

test "a file that's damaged is refused" {
  tab = open_with(two_days())
  open_file(tab, each("hello", json.encode(two_days()).replace(`"session":20`, `"session":21`)))
  expect tab.is_visible("plan.json isn't a plan that this page can read.")
    and tab.is_disabled("Undo")
}

test "if what's saved can't be read, the page says that it's showing the example" {
  tab = open_blank_tab()
  tab.store(:local, "plan", "\{")
  tab.visit("/")
  expect tab.is_visible(
    "The plan that was saved in this browser couldn't be read, so this is the example."
  )
}
