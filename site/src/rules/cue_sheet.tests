import ./fixtures { alphorn, cue, doubled, doubling_horn, horn, march, plan_of, session, tuba }

// The tests in sheet/ share these.
pub const empty = plan_of([], []) catch _ { panic("an empty plan is sound") }

pub fn reason(text: Str) -> Text {
  _ = read(empty, text) catch e { return e.reason }
  "It was read."
}

// Cue 1 has three horns. The first is on alphorn, and the other two are on Wagner tuba.
pub fn doubled_trio() -> Plan {
  var plan = plan_of([], [])
  plan.save_instrument(doubling_horn)
  plan.save_cue(doubled(doubled(cue(1, 10, horns: 3, violins: 2), tuba, [3, 2]), alphorn, [1]))
  plan
}

test "rows pasted from a spreadsheet become cues" {
  sheet = read(
    empty,
    "Title\tminutes\tHorns\tVIOLIN \tNotes\tParts ready\nChase\t20\t4\t\tloud\t2027-03-02\n\t\t\nHush\t5\n",
  )
  expect (sheet.added, sheet.updated, sheet.ignored_columns) == (2, 0, ["Notes"])
  expect sheet.plan.cues.map(it => (it.title, it.minutes, it.need(horn.id), it.players()))
    == [("Chase", 20, 4, 4), ("Hush", 5, 0, 0)]
  expect sheet.plan.cues.map(it => it.parts_ready) == [some(march(2)), none]
}

test "a known cue is updated, and keeps its session and what the sheet doesn't mention" {
  known = Cue { ..cue(1, 10, horns: 2, violins: 3, session: 10), slate: "1m1" }
  sheet = read(plan_of([session(10, day: 8)], [known]), "Number,Title,Minutes,Horn\n1M1,Dawn,12,\n")
  expect sheet.updated == 1
  expect sheet.plan.cues
    == [Cue { ..cue(1, 12, violins: 3, session: 10), slate: "1M1", title: "Dawn" }]
}

test "a mistake is refused, with its row" {
  expect reason("") == "The sheet is empty."
  expect reason("Title\nChase") == "The first row needs the headings Title and Minutes."
  expect reason("Title,Minutes,Horn,Horns\n") == "There's more than one column for Horns."
  expect reason("Title,Minutes\nA,5\nB,2:30") == "Row 3: “2:30” isn't a whole number of minutes."
  expect reason("Title,Minutes\nA,5\na,6") == "Row 3: a is listed twice."
  expect reason("Title,Minutes\n,5") == "Row 2: The cue has no title."
  expect reason("Title,Minutes,Horn\nA,5,-1") == "Row 2: “-1” isn't a number of players up to 200."
  expect reason("Title,Minutes,Parts ready\nA,5,3/4/27")
    == "Row 2: Say whether “3/4/27” has its day or month first."
}
