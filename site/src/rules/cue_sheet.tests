import ./fixtures { alphorn, cue, doubled, doubling_horn, horn, march, plan_of, session, tuba }
import ./sheet/writing { write_sheet }

// The tests in sheet/ share these.
pub const empty = plan_of([], []) catch _ { panic("an empty plan is sound") }

pub fn reason(text: Str) -> Text {
  _ = read(empty, text) catch e { return e.reason }
  "It was read."
}

// Cue 1 has three horns. The first is on alphorn, and the other two are on Wagner tuba.
pub fn doubled_trio() -> Plan {
  var plan = plan_of([], [])
  plan.save_instrument(doubling_horn)
  plan.save_cue(doubled(doubled(cue(1, 10, horns: 3, violins: 2), tuba, [3, 2]), alphorn, [1]))
  plan
}

test "rows pasted from a spreadsheet become cues" {
  sheet = read(
    empty,
    "Title\tminutes\tHorns\tVIOLIN \tNotes\tParts ready\nChase\t20\t4\t\tloud\t2027-03-02\n\t\t\nHush\t5\n",
  )
  expect (sheet.added, sheet.updated, sheet.ignored_columns) == (2, 0, ["Notes"])
  expect sheet.plan.cues.map(it => (it.title, it.minutes, it.need(horn.id), it.players()))
    == [("Chase", 20, 4, 4), ("Hush", 5, 0, 0)]
  expect sheet.plan.cues.map(it => it.parts_ready) == [some(march(2)), none]
}

test "a known cue is updated, and keeps its session and what the sheet doesn't mention" {
  known = Cue { ..cue(1, 10, horns: 2, violins: 3, session: 10), slate: "1m1" }
  sheet = read(plan_of([session(10, day: 8)], [known]), "Number,Title,Minutes,Horn\n1M1,Dawn,12,\n")
  expect sheet.updated == 1
  expect sheet.plan.cues
    == [Cue { ..cue(1, 12, violins: 3, session: 10), slate: "1M1", title: "Dawn" }]
}

test "a row is about the cue that has its number, or with no number, its title" {
  cues = [
    Cue { ..cue(1, 10), slate: "1m1", title: "Chase" },
    Cue { ..cue(2, 10), slate: "1m2", title: "Chase" },
    Cue { ..cue(3, 10), title: "Chase" },
    Cue { ..cue(4, 10), title: "Hush" },
  ]
  (text, minutes) = each<(Str, List<Int>)>(
    ("Minutes,Title,Number\n7,Chase, 1M2", [10, 7, 10, 10]),
    ("Number,Title,Minutes\n1m1,Hush,7", [7, 10, 10, 10]),
    ("Number,Title,Minutes\n,chase,7", [10, 10, 7, 10]),
    ("Title,Minutes,Number\nHush,7", [10, 10, 10, 7]),
    ("Title,Minutes\nhush,7", [10, 10, 10, 7]),
    ("Number,Title,Minutes\n1m3,Hush,7", [10, 10, 10, 10, 7]),
    ("Title,Minutes\n1m1,7", [10, 10, 10, 10, 7]),
  )
  expect read(plan_of([], cues), text).plan.cues.map(it => Int(it.minutes)) == minutes
}

test "with no Number column, a row is about the one cue that has its title, numbered or not" {
  slate = each("", "1m1")
  plan = plan_of([], [Cue { ..cue(1, 10), slate }, Cue { ..cue(2, 10), slate: "1m2" }])
  expect read(plan, "Title,Minutes\nCue 1,7").plan.cues
    == [Cue { ..cue(1, 7), slate }, plan.cues[1]]
  expect read(plan, "Title,Minutes\nCue 1,7\ncue 1,8") fails Unreadable {
    reason: "Row 3: cue 1 is listed twice.",
  }
}

test "with no Number column, an unnumbered cue isn't preferred to a numbered one" {
  plan = plan_of([], [cue(1, 10), Cue { ..cue(2, 10), slate: "1m2", title: "Cue 1" }])
  expect read(plan, "Title,Minutes\nCue 1,7") fails Unreadable {
    reason: "Row 2: More than one cue could be Cue 1. Add a Number column to say which.",
  }
}

test "a blank number doesn't match a numbered cue by its title" {
  plan = plan_of([], [Cue { ..cue(1, 10), slate: "1m1" }])
  expect read(plan, "Number,Title,Minutes\n,Cue 1,7").added == 1
}

fn two_versions() -> Plan {
  plan_of(
    [],
    [
      Cue { ..cue(1, 10), slate: "1m1", title: "Chase" },
      Cue { ..cue(2, 20, horns: 4), slate: "1m1", title: "Chase, brass" },
    ],
  )
}

test "cues that share a number are told apart by their titles" {
  plan = two_versions()
  sheet = read(plan, "Number\tTitle\tMinutes\n1m1\tChase, brass\t25")
  expect sheet.plan.cues == [plan.cues[0], Cue { ..plan.cues[1], minutes: 25 }]
  expect read(plan, write_sheet(plan)).plan == plan
}

test "a row that could be about either of two cues is refused" {
  expect read(two_versions(), "Number,Title,Minutes\n1m1,Pursuit,25") fails Unreadable {
    reason: "Row 2: More than one cue could be 1m1 Pursuit. Give each its own number first.",
  }
}

test "cues that have the same title and no number can't be updated" {
  plan = plan_of([], [cue(1, 10), Cue { ..cue(2, 20), title: "cue 1" }])
  expect read(plan, "Title,Minutes\nCue 1,25") fails Unreadable {
    reason: "Row 2: More than one cue could be Cue 1. Give each its own number first.",
  }
}

test "a row is refused if an earlier one was about the same cue, or added its number" {
  expect read(two_versions(), "Number,Title,Minutes\n1m1,Chase,5\n1m1,chase,6") fails Unreadable {
    reason: "Row 3: 1m1 chase is listed twice.",
  }

  expect reason("Number,Title,Minutes\n1m1,Chase,5\n1m1,Hush,6")
    == "Row 3: 1m1 Hush is listed twice."
}

test "a mistake is refused, with its row" {
  expect reason("") == "The sheet is empty."
  expect reason("Title\nChase") == "The first row needs the headings Title and Minutes."
  expect reason("Title,Minutes,Horn,Horns\n") == "There's more than one column for Horns."
  expect reason("Title,Minutes\nA,5\nB,2:30") == "Row 3: “2:30” isn't a whole number of minutes."
  expect reason("Title,Minutes\nA,5\na,6") == "Row 3: a is listed twice."
  expect reason("Title,Minutes\n,5") == "Row 2: The cue has no title."
  expect reason("Title,Minutes,Horn\nA,5,-1") == "Row 2: “-1” isn't a number of players up to 200."
  expect reason("Title,Minutes,Parts ready\nA,5,3/4/27")
    == "Row 2: Say whether “3/4/27” has its day or month first."
}
