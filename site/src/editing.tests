// Whatever another tab does while a dialog is open, that dialog mustn't undo it.
import test_tabs { BrowserTab, role }
import ./pages { open_with, save_from_another_tab, saved_in, two_days }
import ./rules/fixtures { cue, horn, march, session }
import ./rules/plan { Plan }

with test_tabs

const duduk = Instrument { ..horn, id: 30, name: "Duduk" }

table Dialog | screen: Str     | opener: Str       | name_field: Str {
  cue        | "Sessions"      | "Edit Cue 4"      | "Title"
  session    | "Sessions"      | "Edit Session 10" | "Name"
  instrument | "Rates & rules" | "Edit Duduk"      | "Name"
}

table Meddling      | touches: Dialog {
  edit_cue          | :cue
  move_cue          | :cue
  remove_cue        | :cue
  edit_session      | :session
  remove_session    | :session
  edit_instrument   | :instrument
  remove_instrument | :instrument
}

fn meddled(take plan: Plan, meddling: Meddling) -> Plan {
  match meddling {
    :edit_cue => plan.save_cue(cue(4, 5, horns: 3, session: 20))
    :move_cue => plan.place(4, none)
    :remove_cue => plan.remove_cue(4)
    :edit_session => plan.save_session(Session { ..session(10, day: 8), date: march(7) })
    :remove_session => plan.remove_session(10)
    :edit_instrument => plan.save_instrument(Instrument { ..duduk, rate: 90.00 })
    :remove_instrument => plan.remove_instrument(duduk.id)
  }

  plan
}

// The plan once she has renamed the dialog's item, or removed it.
fn with_her_change(take plan: Plan, dialog: Dialog, button: Str) -> Plan {
  match (dialog, button) {
    (:cue, "Save") => plan.save_cue(Cue { ..cue(4, 5, horns: 4, session: 20), title: "Hers" })
    (:cue, _) => plan.remove_cue(4)
    (:session, "Save") => plan.save_session(Session { ..session(10, day: 8), name: "Hers" })
    (:session, _) => plan.remove_session(10)
    (:instrument, "Save") => plan.save_instrument(Instrument { ..duduk, name: "Hers" })
    (:instrument, _) => plan.remove_instrument(duduk.id)
  }

  plan
}

fn open_dialog(dialog: Dialog) -> BrowserTab {
  var plan = two_days()
  plan.save_instrument(duduk)
  tab = open_with(plan)
  tab.click(role(:tab, dialog.screen))
  tab.click(dialog.opener)
  tab.type(dialog.name_field, "Hers")
  tab
}

test "a dialog whose item another tab has changed says so, and loses neither's work" {
  meddling = each(Meddling.all)
  tab = open_dialog(meddling.touches)
  theirs = meddled(saved_in(tab), meddling)
  save_from_another_tab(tab, theirs, is_heard: each(true, false))
  tab.click(each("Save", "Remove"))
  expect saved_in(tab) == theirs
  expect tab.has_text(role(:alert), "in another tab")
  expect tab.value(meddling.touches.name_field) == "Hers"
}

test "a dialog still works if another tab has changed something else, and keeps that change" {
  (dialog, meddling, button) = (each(Dialog.all), each(Meddling.all), each("Save", "Remove"))
  if meddling.touches == dialog { return }
  tab = open_dialog(dialog)
  theirs = meddled(saved_in(tab), meddling)
  save_from_another_tab(tab, theirs, is_heard: false)
  tab.click(button)
  expect saved_in(tab) == with_her_change(theirs, dialog, button)
}
