import test_tabs { css, in_row, role }
import ../pages {
  fanfare, open_with, paste_sheet, pin, salt_road, save_from_another_tab, saved_in,
  show_hidden_suggestions, take_better_plan, titles_in, total, two_days, with_doubles,
}
import ../rules/fixtures { alphorn, cue, doubled, doubling_horn, march, plan_of, session, tuba }
import ../rules/score { Double, Instrument }

with test_tabs

test "a new cue is priced in each session as it's typed, and costs what it said" {
  tab = open_with(two_days())
  tab.click("Add cue")
  tab.type("Title", " Chase ")
  tab.type("Parts ready on", "2027-03-08")
  tab.type("Violin", "5")
  expect tab.texts(css(".prospect")) == ["Adds $540.00", "Costs the same"]
  tab.click(role(:radio, "Session 10"))
  tab.click("Save")
  expect titles_in(tab, "Session 10") == ["Chase", "Cue 1", "Cue 2"]
  expect total(tab) == "$4,380.00"
}

test "the price of moving a changed cue is what Save does to the total" {
  tab = open_with(two_days())
  tab.click("Edit Cue 4")
  tab.type("Horn", "9")

  // It has four horns of its own now. It would need five more in either session.
  expect tab.texts(css(".prospect")) == ["Adds $300.00", "here now · Adds $1,500.00"]
  (home, expected) = each(("Session 10", "$4,140.00"), ("Session 20", "$5,340.00"))
  tab.click(role(:radio, home))
  tab.click("Save")
  expect total(tab) == expected
}

test "no saving is shown for a session before the parts are ready, though she may still choose it" {
  tab = open_with(two_days())
  tab.click("Edit Cue 4")
  expect tab.texts(css(".prospect")) == ["Saves $1,200.00", "here now"]
  tab.type("Parts ready on", "2027-03-09")
  expect tab.texts(css(".prospect")) == ["parts not ready", "here now"]
  tab.click(role(:radio, "Session 10"))
  tab.click("Save")
  expect titles_in(tab, "Session 10") == ["Cue 1", "Cue 2", "Cue 4"]
  expect tab.texts(css(".cue .badge.danger")) == ["No parts until Tue, Mar 9"]
}

test "a changed cue keeps its place, and saving it unchanged is no step for Undo" {
  tab = open_with(two_days())
  tab.click(css(".cue b", text: "Cue 4"))
  tab.click("Save")
  expect tab.is_disabled("Undo")
  tab.click("Edit Cue 4")
  tab.type("Horn", "")
  tab.click("Save")
  expect titles_in(tab, "Session 20") == ["Cue 3", "Cue 4", "Cue 5"]
  expect total(tab) == "$2,640.00"
}

test "changing a cue's title keeps its number, its pin, its players and its date or lack of one" {
  parts_ready = each(none, some(march(9)))
  pinned = Cue {
    ..cue(4, 7, horns: 4, violins: 1, session: 20),
    slate: "2m4",
    parts_ready,
    is_pinned: true,
  }

  var plan = two_days()
  plan.save_cue(pinned)
  tab = open_with(plan)
  tab.click("Edit 2m4 Cue 4")
  tab.type("Title", "Fanfare")
  tab.click("Save")
  plan.save_cue(Cue { ..pinned, title: "Fanfare" })
  expect saved_in(tab) == plan
}

test "a cue isn't saved without a title, a length or sensible numbers" {
  tab = open_with(two_days())
  (field, text) = each(
    ("Title", " "),
    ("Minutes to record", ""),
    ("Minutes to record", "0"),
    ("Horn", "-1"),
    ("Horn", "two"),
  )
  tab.click("Edit Cue 4")
  tab.type(field, text)
  tab.click("Save")
  expect tab.is_visible("Edit cue")
  tab.click("Cancel")
  expect not tab.is_visible("Edit cue") and tab.is_disabled("Undo")
}

test "another cue's players can be copied" {
  tab = open_with(two_days())
  tab.click("Edit Cue 3")
  tab.type("Copy the players of", "Cue 2")
  expect (tab.value("Horn"), tab.value("Violin")) == ("2", "")
}

test "a pinned cue is left out of the suggestions" {
  tab = open_with(two_days())
  expect tab.is_visible(fanfare)
  pin(tab, "Cue 4")
  expect tab.is_visible(role(:img, "Pinned"))
  expect not tab.is_visible(fanfare)
}

test "a pin promises to keep a cue in its session, and not at its place in the order" {
  cues = [
    cue(1, 10, horns: 1, session: 10),
    cue(2, 25, violins: 1, session: 10),
    cue(3, 10, horns: 1, session: 10),
  ]
  tab = open_with(plan_of([session(10, day: 8)], cues.map(it => Cue { ..it, is_pinned: true })))
  tab.click("Reorder")
  expect titles_in(tab, "Session 10") == ["Cue 2", "Cue 3", "Cue 1"]
  tab.click("Edit Cue 1")
  expect tab.is_checked("Pin it, so suggestions keep it in its session")
}

test "a cue is removed, and Undo brings it back" {
  tab = open_with(two_days())
  tab.click("Edit Cue 4")
  tab.click("Remove")
  expect titles_in(tab, "Session 20") == ["Cue 3", "Cue 5"]
  tab.click("Undo")
  expect titles_in(tab, "Session 20") == ["Cue 3", "Cue 4", "Cue 5"]
}

test "if another tab removes its session meanwhile, the form says so and keeps what was typed" {
  tab = open_with(two_days())
  tab.click("Edit Cue 4")
  tab.type("Title", "Fanfare")
  var changed = two_days()
  changed.remove_session(20)
  save_from_another_tab(tab, changed)
  tab.click("Save")
  expect tab.has_text(role(:alert), "removed in another tab")
  tab.click(role(:radio, "Session 10"))
  tab.click("Save")
  expect titles_in(tab, "Session 10").has("Fanfare")
}

test "a new cue whose date is left alone has none, and isn't suggested for a session" {
  set_time_limit(120s)  // It searches a full score.
  tab = open_with(salt_road())
  tab.click("Add cue")
  tab.type("Title", "Late Idea")
  tab.type("Horn", "4")
  tab.click("Save")
  expect saved_in(tab).cues[40..].map(it => (it.title, it.parts_ready)) == [("Late Idea", none)]

  show_hidden_suggestions(tab)
  expect tab.is_visible("Late Idea needs a session")
  expect tab.count(in_row("Late Idea needs a session", css("button"))) == 0
  take_better_plan(tab)
  expect tab.texts(css(".tray .cue b")) == ["Ines Comes Home", "Late Idea"]
}

test "however a cue is added, its parts have the date that she gave, or else none" {
  given = each(none, some(march(5)))
  typed = given.map(day => "{day}") else ""
  tab = open_with(two_days())
  way = each("blank", "copied players", "placed", "after another cue", "imported")
  if way == "imported" {
    paste_sheet(tab, "Title,Minutes,Parts ready\nChase,5,{typed}")
    tab.click("Import")
  } else {
    if way == "after another cue" {
      tab.click("Edit Cue 5")
      tab.click("Save")
    }

    tab.click("Add cue")
    tab.type("Title", "Chase")
    if given is not none { tab.type("Parts ready on", typed) }
    if way == "copied players" { tab.type("Copy the players of", "Cue 2") }
    if way == "placed" { tab.click(role(:radio, "Session 20")) }
    tab.click("Save")
  }

  expect saved_in(tab).cues.filter(it => it.title == "Chase").map(it => it.parts_ready) == [given]
}

test "the date starts empty, with a hint that stays until it's filled in" {
  hint = "The cue won't be suggested until its parts have a date."
  tab = open_with(two_days())
  tab.click("Add cue")
  expect tab.value("Parts ready on") == "" and tab.is_visible(hint)
  expect tab.texts(css(".prospect")) == ["parts not ready", "parts not ready"]
  tab.type("Parts ready on", "2027-03-08")
  expect not tab.is_visible(hint)
}

test "doubles are priced as they're typed, and are saved with the cue" {
  tab = open_with(with_doubles())
  tab.click("Edit Cue 4")
  tab.type("Horn/Wagner tuba", "2 1")

  // In Session 10 the second horn is already paid for that double.
  expect tab.texts(css(".prospect")) == ["Saves $1,050.00", "here now · Adds $300.00"]
  tab.click("Save")
  expect saved_in(tab).cue(4) == doubled(cue(4, 5, horns: 4, session: 20), tuba, [1, 2])
  tab.click("Edit Cue 4")
  expect (tab.value("Horn/Wagner tuba"), tab.value("Horn/Alphorn")) == ("1 2", "")
}

test "a cue keeps its doubles until she takes them off" {
  tab = open_with(with_doubles())
  tab.click("Edit Cue 2")
  tab.click("Save")
  expect tab.is_disabled("Undo")
  tab.click("Edit Cue 2")
  tab.type("Horn/Wagner tuba", each("", "0"))
  tab.click("Save")
  expect saved_in(tab).cues == two_days().cues
}

test "a double on a chair that the cue doesn't use has no price, and is refused by name" {
  tab = open_with(with_doubles())
  (field, text, problem) = each(
    ("Horn", "1", "Horn/Wagner tuba is on chair 2, which the cue doesn't use."),
    ("Horn", "", "Horn/Wagner tuba is on chair 2, which the cue doesn't use."),
    ("Horn/Alphorn", "1 3", "Horn/Alphorn is on chair 3, which the cue doesn't use."),
    ("Horn/Alphorn", "1,2", "Horn/Alphorn needs distinct chairs with spaces between, like 1 2."),
  )
  tab.click("Edit Cue 2")
  tab.type(field, text)
  expect tab.texts(css(".prospect")).all(it => it.is_empty())
  tab.click("Save")
  expect tab.texts(css("dialog .alert")) == [problem] and saved_in(tab) == with_doubles()
}

test "copying another cue's players copies its doubles, in place of those that were there" {
  tab = open_with(with_doubles())
  tab.click("Edit Cue 1")
  tab.type("Horn/Alphorn", "4")
  tab.type("Copy the players of", "Cue 2")
  tab.click("Save")
  expect saved_in(tab).cue(1) == doubled(cue(1, 40, horns: 2, session: 10), tuba, [2])
}

test "a double that another tab has removed isn't saved, even if another has taken its id" {
  tab = open_with(with_doubles())
  tab.click("Edit Cue 1")
  tab.type("Horn/Alphorn", "1")
  var theirs = with_doubles()
  doubles = each<List<Double>>([tuba], [tuba, Double { ..alphorn, name: "Shofar" }])
  theirs.save_instrument(Instrument { ..doubling_horn, doubles })
  save_from_another_tab(tab, theirs, is_heard: false)
  tab.click("Save")
  expect tab.has_text(role(:alert), "Horn/Alphorn has been removed or renamed in another tab.")
  expect saved_in(tab) == theirs
}

test "a count that can't be read is priced as no players, and stays in the dialog at Save" {
  tab = open_with(salt_road())
  tab.click("Edit 2m3 A Sail!")
  tab.type("Horn", "2+2")
  expect tab.texts(css(".prospect"))[1] == "here now · Saves $1,497.00"
  if each(false, true) { tab.click(role(:radio, "Finale")) }
  tab.click("Save")
  expect tab.is_visible("Edit cue") and tab.value("Horn") == "2+2" and saved_in(tab) == salt_road()
}

// Another tab has renamed the horns and their alphorn. Each step mends what the dialog last said.
test "a cue's problems are given one at a time: its doubles, its title and then its players" {
  tab = open_with(with_doubles())
  tab.click("Edit Cue 2")
  tab.type("Title", "")
  tab.type("Horn/Alphorn", "x")
  var theirs = with_doubles()
  doubles: List<Double> = [tuba, Double { ..alphorn, name: "Shofar" }]
  theirs.save_instrument(Instrument { ..doubling_horn, name: "Corno", doubles })
  save_from_another_tab(tab, theirs, is_heard: false)
  for (problem, field, text) in [
    ("Horn/Alphorn needs distinct chairs with spaces between, like 1 2.", "Horn/Alphorn", "1"),
    ("Horn/Alphorn has been removed or renamed in another tab.", "Horn/Alphorn", ""),
    ("Give the cue a title.", "Title", "Chase"),
    ("Horn has been removed or renamed in another tab.", "Horn", ""),
  ] {
    tab.click("Save")
    expect tab.texts(css("dialog .alert")) == [problem]
    tab.type(field, text)
  }

  tab.click("Save")
  expect tab.texts(css("dialog .alert"))
    == ["Corno/Wagner tuba is on chair 2, which the cue doesn't use."]
  expect saved_in(tab) == theirs
}
