import test_tabs { css, open_blank_tab }
import ../pages {
  figures, open_rates, rows_of, save_from_another_tab, saved_in, two_days, visit_with, with_doubles,
}
import ../rules/fixtures { alphorn, doubled, doubling_horn, horn, tuba }
import ../rules/score { Double, Instrument }
import ../rules/terms { Rate }

with test_tabs

test "renaming an instrument keeps its family, its rate and each player's chair" {
  named = Instrument {
    ..doubling_horn,
    rate: 100.01,
    agreed_fee: 450.50,
    players: ["", "Bo", "", "Di"],
    premium: 15,
    cartage: 12.50,
  }

  var plan = two_days()
  plan.save_instrument(named)
  tab = open_rates(plan)
  tab.click("Edit Horn")
  tab.type("Name", "French horn")
  tab.click("Save")
  plan.save_instrument(Instrument { ..named, name: "French horn" })
  expect saved_in(tab) == plan
}

test "an instrument of her own can be added and written for" {
  tab = open_rates(two_days())
  tab.click("Add instrument")
  tab.type("Name", "Duduk")
  tab.type("Hourly rate", "200")
  tab.click("Save")
  tab.click("Sessions")
  tab.click("Edit Cue 1")
  tab.type("Duduk", "1")
  tab.click("Save")
  expect figures(tab)[..2] == ["$4,440.00", "17"]
}

test "an extra that's out of range is refused" {
  tab = open_rates(two_days())
  (field, text) = each(
    ("Principal's premium", "201"),
    ("Principal's premium", "2.5"),
    ("Cartage", "-1"),
    ("Cartage", "100000.01"),
  )
  tab.click("Edit Horn")
  tab.type(field, text)
  tab.click("Save")
  expect tab.is_visible("Edit instrument") and saved_in(tab) == two_days()
}

test "an agreed fee that wouldn't do as a rate is refused, and isn't taken for a blank" {
  var plan = two_days()
  plan.save_instrument(Instrument { ..doubling_horn, agreed_fee: each<Rate?>(none, 900.00) })
  tab = open_rates(plan)
  tab.click("Edit Horn")
  tab.type("Agreed fee", each("-1", "900.005", "100000.01", "lots"))
  tab.click("Save")
  expect tab.is_visible("Edit instrument") and saved_in(tab) == plan
  expect tab.texts(css("dialog .alert"))
    == ["An agreed fee must be blank, or from 0 to 100,000 in whole cents, like 1200.50."]

  // It's still refused after she has changed something else.
  tab.click("Remove Alphorn")
  tab.click("Save")
  expect tab.is_visible("Edit instrument") and saved_in(tab) == plan
}

test "an agreed fee is typed as a rate is, with the reader's own decimal mark" {
  tab = open_blank_tab()
  tab.set_language("de")
  visit_with(tab, two_days())
  tab.click("Rates & rules")
  tab.click("Edit Horn")
  for field in ["Hourly rate", "Agreed fee"] { tab.type(field, "900,50") }
  tab.click("Save")
  expect saved_in(tab).instruments[0] == Instrument { ..horn, rate: 900.50, agreed_fee: 900.50 }
}

test "two instruments can't share a name" {
  tab = open_rates(two_days())
  tab.click("Edit Horn")
  tab.type("Name", " violin")
  tab.click("Save")
  expect tab.texts(css("dialog .alert")) == ["There's already one called Violin."]
}

test "an instrument is only removed if no cue needs it" {
  tab = open_rates(two_days())
  tab.click("Edit Horn")
  tab.click("Remove")
  expect tab.texts(css("dialog .alert")) == ["It can't be removed, since it plays in 3 cues."]

  var plan = two_days()
  for id in [1, 2, 4] { plan.remove_cue(id) }
  save_from_another_tab(tab, plan)
  tab.click("Remove")
  expect rows_of(tab, ".sheet") == ["Violin|Strings|$60.00|$180.00|"]
}

test "doubles are added, renamed and removed, and a renamed one stays in its cues" {
  tab = open_rates(with_doubles())
  tab.click("Edit Horn")
  tab.type("Double 1", " Tuben ")
  tab.click("Remove Alphorn")
  tab.click("Add a double")
  tab.type("Double 2", "Shofar")
  tab.click("Save")
  expect saved_in(tab).instruments[0].doubles
    == [Double { ..tuba, name: "Tuben" }, Double { id: 3, name: "Shofar" }]
  expect saved_in(tab).cues == with_doubles().cues
}

test "a double's name can't be blank, or repeat in another case" {
  tab = open_rates(with_doubles())
  (name, problem) = each(
    ("\u{a0} ", "Give each double a name."),
    ("ALPHORN ", "There's more than one double called Alphorn."),
  )
  tab.click("Edit Horn")
  tab.click("Add a double")
  tab.type("Double 3", name)
  tab.click("Save")
  expect tab.texts(css("dialog .alert")) == [problem] and saved_in(tab) == with_doubles()
}

test "a double that a cue uses can't be removed" {
  tab = open_rates(with_doubles())
  tab.click("Edit Horn")
  tab.click("Remove Wagner tuba")
  expect tab.texts(css("dialog .alert"))
    == ["Wagner tuba can't be removed, since it's played in 1 cue."]
  expect tab.value("Double 1") == "Wagner tuba"
}

test "if another tab starts to use a double that she has removed, it isn't lost or replaced" {
  tab = open_rates(with_doubles())
  tab.click("Edit Horn")
  tab.click("Remove Alphorn")
  tab.click("Add a double")
  tab.type("Double 2", "Shofar")
  var theirs = with_doubles()
  theirs.save_cue(doubled(theirs.cues[0], alphorn, [1]))
  save_from_another_tab(tab, theirs, is_heard: each(true, false))
  tab.click("Save")
  expect tab.texts(css("dialog .alert"))
    == ["Alphorn can't be removed, since it's played in 1 cue."]
  expect saved_in(tab) == theirs
}
