// What the page tests share.
//
// Each run of a test gets 30 seconds, and most need only a few. Those that can take ten, as a
// search of a full score can, ask for more with `set_time_limit`, in case the machine is slow or
// busy. Stet only takes that line in the test itself, so no helper here can say it for them.
import csv
import json
import test_tabs { BrowserTab, css, open_blank_tab, role, wait }
import ./rules/example
import ./rules/fixtures { cue, doubled, doubling_horn, march, plan_of, session, tuba }
import ./rules/plan { Plan }
import ./rules/score { Double, Instrument }

// A brass day and a strings day, on which the short Cue 4 needs four horns. Nobody is on overtime,
// so each horn costs $300 and each violin $180.
pub fn two_days() -> Plan {
  plan_of(
    [session(10, day: 8), session(20, day: 9)],
    [
      cue(1, 40, horns: 4, violins: 2, session: 10),
      cue(2, 30, horns: 2, session: 10),
      cue(3, 45, violins: 6, session: 20),
      cue(4, 5, horns: 4, session: 20),
      cue(5, 20, violins: 3, session: 20, ready: 9),
      cue(6, 10, violins: 1),
    ],
  )
}

// The headline of the first suggestion for `two_days`.
pub const fanfare = "Cue 4 brings in the whole brass section"

// The horns can double on Wagner tuba and alphorn, and in Cue 2 the second is on Wagner tuba.
pub fn with_doubles() -> Plan {
  var plan = two_days()
  plan.save_instrument(doubling_horn)
  plan.save_cue(doubled(plan.cues[1], tuba, [2]))
  plan
}

// Orchestra and Strings are on March 15, Chamber is on the 16th, and Finale is on the 18th.
pub fn salt_road() -> Plan { example.example_plan(march(1)) }

// The headline of the example's suggestion for its costliest cue.
pub const sail = "2m3 A Sail! brings in the whole brass section"

// The example with every extra, and with names, so that Orchestra's call list has every column.
pub fn salt_road_in_full() -> Plan {
  var plan = salt_road()
  plan.terms.on_cost_percent = 21.35
  for one in copy plan.instruments {
    plan.save_instrument(Instrument { ..one, premium: 100, cartage: 150.00 })
  }

  plan.save_instrument(Instrument {
    ..plan.instruments[0],
    players: ["Alexandra Featherstonehaugh", "Bo Li"],
    doubles: [Double { id: 1, name: "Piccolo" }, Double { id: 2, name: "Contrabass flute" }],
  })

  var first = copy plan.cues[0]
  first.set_chairs(plan.instruments[0].id, 1, [2])
  first.set_chairs(plan.instruments[0].id, 2, [1, 2])
  plan.save_cue(first)
  plan
}

pub fn open_with(saved: Plan) -> BrowserTab {
  tab = open_blank_tab()
  visit_with(tab, saved)
  tab
}

// This is for a blank tab that has first been given a language or a time zone.
pub fn visit_with(tab: BrowserTab, saved: Plan) {
  tab.store(:local, "plan", json.encode(saved))
  tab.visit("/")
}

// A tab that's asleep doesn't hear of it.
pub fn save_from_another_tab(tab: BrowserTab, theirs: Plan, is_heard: Bool = true) {
  tab.store(:local, "plan", json.encode(theirs), is_heard: is_heard)
}

pub fn open_file(tab: BrowserTab, contents: [u8]) {
  tab.add_file("plan.json", "application/json", contents)
  tab.type(css(".masthead input[type=file]"), "plan.json")
}

pub fn saved_in(tab: BrowserTab) -> Plan {
  json.try_decode<Plan>(tab.stored(:local, "plan") else "") else panic("a plan is saved")
}

// The total cost, the player calls, the idle time and the cues placed.
pub fn figures(tab: BrowserTab) -> List<Text> { tab.texts(css(".summary dd")) }

pub fn total(tab: BrowserTab) -> Text { figures(tab)[0] }

pub fn cues_placed(tab: BrowserTab) -> Text { figures(tab)[3] }

// The titles of a session's cues on the board, in order.
pub fn titles_in(tab: BrowserTab, name: Str) -> List<Text> {
  tab.texts(css(`.session[aria-label="` + name + `"] .cue b`))
}

// The rows of the table inside an element, with a bar between the cells.
pub fn rows_of(tab: BrowserTab, within: Str) -> List<Text> {
  columns = tab.count(css("{within} thead th"))
  cells = tab.texts(css("{within} tbody td[data-label]"))
  List.filled_by(cells.size / columns, at => cells[at * columns..(at + 1) * columns].join("|"))
}

pub fn open_rates(saved: Plan) -> BrowserTab {
  tab = open_with(saved)
  tab.click(role(:tab, "Rates & rules"))
  tab
}

pub fn edit_instrument(tab: BrowserTab, name: Str) {
  tab.click(role(:tab, "Rates & rules"))
  tab.click("Edit {name}")
}

pub fn give(tab: BrowserTab, instrument: Str, field: Str, text: Str) {
  edit_instrument(tab, instrument)
  tab.type(field, text)
  tab.click("Save")
}

pub fn give_doubles(tab: BrowserTab, instrument: Str, names: [Str]) {
  edit_instrument(tab, instrument)
  for at, name in names {
    tab.click("Add a double")
    tab.type("Double {at + 1}", name)
  }

  tab.click("Save")
}

pub fn edit_cue(tab: BrowserTab, name: Str, field: Str, text: Str) {
  tab.click(role(:tab, "Sessions"))
  tab.click("Edit {name}")
  tab.type(field, text)
  tab.click("Save")
}

pub fn cost_of(tab: BrowserTab, session: Str) -> Text {
  tab.click(role(:tab, "Sessions"))
  tab.texts(css(`.session[aria-label="` + session + `"] .cost`))[0]
}

// The chairs that get anything in one column of a session's call list, with what they get.
pub fn paid(tab: BrowserTab, session: Str, column: Str) -> List<Text> {
  tab.click(role(:tab, "Call lists"))
  cell = `.call-list[aria-label="` + session + `"] td`
  chairs = tab.texts(css("{cell}[data-label=Chair]"))
  sums = tab.texts(css(cell + `[data-label="` + column + `"]`))
  List
    .filled_by(sums.size, at => "{chairs[at]} {sums[at]}")
    .filter(it => not it.ends_with(" $0.00"))
}

pub fn payroll(tab: BrowserTab) -> List<List<Text>> {
  tab.click(role(:tab, "Call lists"))
  tab.click("Download for payroll")
  csv.rows(tab.downloads()[0].text(), ',')
}

pub fn pin(tab: BrowserTab, cue_name: Str) {
  tab.click("Edit {cue_name}")
  tab.click("Pin it, so suggestions keep it in its session")
  tab.click("Save")
}

pub fn lock(tab: BrowserTab, session: Str) {
  tab.click("Edit {session}")
  tab.click("Lock it, so no suggestion changes it")
  tab.click("Save")
}

pub fn end_at(tab: BrowserTab, session: Str, time: Str) {
  tab.click("Edit {session}")
  tab.type("Room is free until", time)
  tab.click("Save")
}

// Opens the import dialog, and leaves the sheet in it.
pub fn paste_sheet(tab: BrowserTab, text: Str) {
  tab.click(role(:tab, "Cues"))
  tab.click("Import a cue sheet")
  tab.paste("Cue sheet", text)
}

// The import dialog has to be open.
pub fn choose_sheet(tab: BrowserTab, contents: [u8]) {
  tab.add_file("cues.csv", "text/csv", contents)
  tab.type(css("dialog input[type=file]"), "cues.csv")
}

// A field of the studio's terms takes effect at Enter.
pub fn enter(tab: BrowserTab, field: Str, text: Str) {
  tab.type(field, text)
  tab.press("enter")
}

const show_more = css(".suggestions > button")

pub fn has_hidden_suggestions(tab: BrowserTab) -> Bool { tab.count(show_more) > 0 }

pub fn show_hidden_suggestions(tab: BrowserTab) { tab.click(show_more) }

// The search begins a moment after the press.
pub fn find_better_plan(tab: BrowserTab) {
  tab.click("Find a better plan")
  wait(1s)
}

pub fn take_better_plan(tab: BrowserTab) {
  find_better_plan(tab)
  tab.click("Use this plan")
}

// In the example, this puts Orchestra 5 minutes over, and no other session has room for its cues.
pub fn end_every_session_early(tab: BrowserTab) {
  end_at(tab, "Orchestra", "12:30")
  end_at(tab, "Strings", "17:15")
  end_at(tab, "Chamber", "13:00")
  end_at(tab, "Finale", "13:15")
}
