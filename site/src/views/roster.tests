import json
import test_tabs { BrowserTab, css }
import ../pages { figures, open_with, rows_of, saved_in, two_days }
import ../rules/fixtures { horn }
import ../rules/score { Instrument }

with test_tabs

fn open_roster() -> BrowserTab {
  tab = open_with(two_days())
  tab.click("Rates & rules")
  tab
}

test "a new rate changes the minimum fee and the total" {
  tab = open_roster()
  tab.click("Edit Horn")
  tab.type("Hourly rate", "110.01")
  tab.type("Players' names", "Ana\n Bo \n")
  tab.click("Save")
  expect rows_of(tab, ".sheet")
    == ["Horn|Brass|$110.01|$330.03|Ana, Bo", "Violin|Strings|$60.00|$180.00|"]
  expect figures(tab)[0] == "$4,080.24"
}

test "renaming an instrument keeps its family, its rate and each player's chair" {
  named = Instrument {
    ..horn,
    rate: 100.01,
    players: ["", "Bo", "", "Di"],
    premium: 15,
    cartage: 12.50,
  }

  var plan = two_days()
  plan.save_instrument(named)
  tab = open_with(plan)
  tab.click("Rates & rules")
  tab.click("Edit Horn")
  tab.type("Name", "French horn")
  tab.click("Save")
  plan.save_instrument(Instrument { ..named, name: "French horn" })
  expect saved_in(tab) == plan
}

test "an instrument of her own can be added and written for" {
  tab = open_roster()
  tab.click("Add instrument")
  tab.type("Name", "Duduk")
  tab.type("Hourly rate", "200")
  tab.click("Save")
  tab.click("Sessions")
  tab.click("Edit Cue 1")
  tab.type("Duduk", "1")
  tab.click("Save")
  expect figures(tab)[..2] == ["$4,440.00", "17"]
}

test "an extra that's out of range is refused" {
  tab = open_roster()
  (field, text) = each(
    ("Principal's premium", "201"),
    ("Principal's premium", "2.5"),
    ("Cartage", "-1"),
    ("Cartage", "100000.01"),
  )
  tab.click("Edit Horn")
  tab.type(field, text)
  tab.click("Save")
  expect tab.is_visible("Edit instrument") and saved_in(tab) == two_days()
}

test "two instruments can't share a name" {
  tab = open_roster()
  tab.click("Edit Horn")
  tab.type("Name", " violin")
  tab.click("Save")
  expect tab.texts(css("dialog .alert")) == ["There's already one called Violin."]
}

test "an instrument is only removed if no cue needs it" {
  tab = open_roster()
  tab.click("Edit Horn")
  tab.click("Remove")
  expect tab.texts(css("dialog .alert")) == ["It can't be removed, since it plays in 3 cues."]

  var plan = two_days()
  for id in [1, 2, 4] { plan.remove_cue(id) }
  tab.store(:local, "plan", json.encode(plan))
  tab.click("Remove")
  expect rows_of(tab, ".sheet") == ["Violin|Strings|$60.00|$180.00|"]
}
