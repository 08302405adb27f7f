// Two tabs share one saved plan. A tab that was frozen or in the back/forward cache doesn't hear of
// the other's changes, and mustn't erase them.
import json
import test_tabs { BrowserTab, open_tab, role }
import ./pages {
  cues_placed, open_rates, open_with, paste_sheet, save_from_another_tab, saved_in, two_days,
}
import ./rules/fixtures { cue, horn, march, session }
import ./rules/score { Instrument }

with test_tabs

fn with_cue_added(take plan: Plan) -> Plan {
  plan.save_cue(cue(plan.unused_id(), 10))
  plan
}

test "a new cue doesn't replace one that another tab has added" {
  tab = open_with(two_days())
  tab.click("Add cue")
  tab.type("Title", "Chase")
  save_from_another_tab(tab, with_cue_added(two_days()), is_heard: false)
  tab.click("Save")
  expect saved_in(tab).cues[6..].map(it => it.title) == ["Cue 21", "Chase"]
}

test "a new session doesn't replace one that another tab has added" {
  tab = open_with(two_days())
  tab.click("Add session")
  var changed = two_days()
  changed.save_session(session(changed.unused_id(), day: 10))
  save_from_another_tab(tab, changed, is_heard: false)
  tab.click("Save")
  expect saved_in(tab).sessions[2..].map(it => it.name) == ["Session 21", "Session 3"]
}

test "a new instrument doesn't replace one that another tab has added" {
  tab = open_rates(two_days())
  tab.click("Add instrument")
  tab.type("Name", "Duduk")
  tab.type("Hourly rate", "90")
  var changed = two_days()
  changed.save_instrument(Instrument { ..horn, id: changed.unused_id(), name: "Tuba" })
  save_from_another_tab(tab, changed, is_heard: false)
  tab.click("Save")
  expect saved_in(tab).instruments[2..].map(it => it.name) == ["Tuba", "Duduk"]
}

test "an import keeps a cue that another tab has added" {
  tab = open_with(two_days())
  paste_sheet(tab, "Title,Minutes\nChase,20")
  save_from_another_tab(tab, with_cue_added(two_days()), is_heard: false)
  tab.click("Import")
  expect saved_in(tab).cues[6..].map(it => it.title) == ["Cue 21", "Chase"]
}

fn remove_cue_4(tab: BrowserTab) {
  tab.click("Edit Cue 4")
  tab.click("Remove")
}

test "Undo takes back only this tab's change, if another tab's came first" {
  tab = open_with(two_days())
  save_from_another_tab(tab, with_cue_added(two_days()), is_heard: false)
  remove_cue_4(tab)
  tab.click("Undo")
  expect saved_in(tab) == with_cue_added(two_days())
}

test "Undo and Redo do nothing, if another tab's change came last" {
  tab = open_with(two_days())
  remove_cue_4(tab)
  button = each("Undo", "Redo")
  if button == "Redo" { tab.click("Undo") }
  theirs = with_cue_added(saved_in(tab))
  save_from_another_tab(tab, theirs, is_heard: false)
  tab.click(button)
  expect saved_in(tab) == theirs
}

test "a tab that still shows the example asks before it replaces another tab's plan" {
  tab = open_tab("/")
  save_from_another_tab(tab, two_days(), is_heard: false)
  tab.click("New plan")
  tab.click(each("An empty plan, with these rates", "The example"))
  expect tab.is_visible("Replace “Test”?") and saved_in(tab) == two_days()
}

test "changes that the browser couldn't save aren't lost at the next one" {
  tab = open_with(two_days())
  tab.set_storage_full(true)
  remove_cue_4(tab)
  tab.click("Edit Cue 6")
  tab.click("Remove")
  expect cues_placed(tab) == "4 of 4"
  tab.click("Undo")
  expect cues_placed(tab) == "4 of 5"
}

test "two tabs that each have a new cue open both get theirs" {
  tabs = [open_with(two_days()), open_tab("/")]
  for at, tab in tabs {
    tab.click("Add cue")
    tab.type("Title", "From tab {at + 1}")
  }

  for tab in tabs { tab.click("Save") }
  expect saved_in(tabs[0]).cues[6..].map(it => it.title) == ["From tab 1", "From tab 2"]
}

test "retitling a cue doesn't take back the later date that another tab gave its parts" {
  (tab, other) = (open_with(two_days()), open_tab("/"))
  tab.click("Edit Cue 4")
  other.click("Edit Cue 4")
  other.type("Parts ready on", "2027-03-09")
  other.click("Save")
  tab.type("Title", "Fanfare")
  tab.click("Save")
  expect saved_in(tab).cue(4)?.parts_ready == march(9)
}

test "a dialog doesn't overwrite or remove the new cue that has taken its cue's id" {
  (tab, other) = (open_with(with_cue_added(two_days())), open_tab("/"))
  tab.click("Edit Cue 21")
  other.click("Edit Cue 21")
  other.click("Remove")
  other.click("Add cue")
  other.type("Title", "Finale")
  other.click("Save")
  tab.click(each("Save", "Remove"))
  expect saved_in(tab).cues[6..].map(it => it.title) == ["Finale"]
}

test "a cue's players don't go to the new instrument that has taken their instrument's id" {
  var plan = two_days()
  plan.save_instrument(Instrument { ..horn, id: 21, name: "Duduk" })
  tab = open_with(plan)
  tab.click("Edit Cue 4")
  tab.type("Duduk", "1")
  plan.remove_instrument(21)
  plan.save_instrument(Instrument { ..horn, id: plan.unused_id(), name: "Tuba" })
  save_from_another_tab(tab, plan, is_heard: false)
  tab.click("Save")
  expect saved_in(tab) == plan and tab.has_text(role(:alert), "in another tab")
}

test "the plan that's saved to a file has another tab's changes" {
  tab = open_with(two_days())
  save_from_another_tab(tab, with_cue_added(two_days()), is_heard: false)
  tab.click("Save to a file")
  expect json.try_decode<Plan>(tab.downloads()[0].text()) == with_cue_added(two_days())
}

test "a sheet that's downloaded has another tab's changes" {
  (screen, button) =
    each(("Cues", "Download the cue sheet"), ("Call lists", "Download for payroll"))
  tab = open_with(two_days())
  tab.click(role(:tab, screen))
  var changed = two_days()
  changed.save_instrument(Instrument { ..horn, name: "Tuba" })
  save_from_another_tab(tab, changed, is_heard: false)
  tab.click(button)
  expect tab.downloads()[0].text().contains("Tuba")
}
