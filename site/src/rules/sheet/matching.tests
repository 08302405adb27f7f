import ../cue_sheet { read, reason }
import ../fixtures { cue, plan_of }
import ../plan { Plan }
import ./writing { write_sheet }

test "a row is about the cue that has its number, or with no number, its title" {
  cues = [
    Cue { ..cue(1, 10), slate: "1m1", title: "Chase" },
    Cue { ..cue(2, 10), slate: "1m2", title: "Chase" },
    Cue { ..cue(3, 10), title: "Chase" },
    Cue { ..cue(4, 10), title: "Hush" },
  ]
  (text, minutes) = each<(Str, List<Int>)>(
    ("Minutes,Title,Number\n7,Chase, 1M2", [10, 7, 10, 10]),
    ("Number,Title,Minutes\n1m1,Hush,7", [7, 10, 10, 10]),
    ("Number,Title,Minutes\n,chase,7", [10, 10, 7, 10]),
    ("Title,Minutes,Number\nHush,7", [10, 10, 10, 7]),
    ("Title,Minutes\nhush,7", [10, 10, 10, 7]),
    ("Number,Title,Minutes\n1m3,Hush,7", [10, 10, 10, 10, 7]),
    ("Title,Minutes\n1m1,7", [10, 10, 10, 10, 7]),
  )
  expect read(plan_of([], cues), text).plan.cues.map(it => Int(it.minutes)) == minutes
}

test "with no Number column, a row is about the one cue that has its title, numbered or not" {
  slate = each("", "1m1")
  plan = plan_of([], [Cue { ..cue(1, 10), slate }, Cue { ..cue(2, 10), slate: "1m2" }])
  expect read(plan, "Title,Minutes\nCue 1,7").plan.cues
    == [Cue { ..cue(1, 7), slate }, plan.cues[1]]
  expect read(plan, "Title,Minutes\nCue 1,7\ncue 1,8") fails Unreadable {
    reason: "Row 3: cue 1 is listed twice.",
  }
}

test "with no Number column, an unnumbered cue isn't preferred to a numbered one" {
  plan = plan_of([], [cue(1, 10), Cue { ..cue(2, 10), slate: "1m2", title: "Cue 1" }])
  expect read(plan, "Title,Minutes\nCue 1,7") fails Unreadable {
    reason: "Row 2: More than one cue could be Cue 1. Add a Number column to say which.",
  }
}

test "a blank number doesn't match a numbered cue by its title" {
  plan = plan_of([], [Cue { ..cue(1, 10), slate: "1m1" }])
  expect read(plan, "Number,Title,Minutes\n,Cue 1,7").added == 1
}

fn two_versions() -> Plan {
  plan_of(
    [],
    [
      Cue { ..cue(1, 10), slate: "1m1", title: "Chase" },
      Cue { ..cue(2, 20, horns: 4), slate: "1m1", title: "Chase, brass" },
    ],
  )
}

test "cues that share a number are told apart by their titles" {
  plan = two_versions()
  sheet = read(plan, "Number\tTitle\tMinutes\n1m1\tChase, brass\t25")
  expect sheet.plan.cues == [plan.cues[0], Cue { ..plan.cues[1], minutes: 25 }]
  expect read(plan, write_sheet(plan)).plan == plan
}

test "a row that could be about either of two cues is refused" {
  expect read(two_versions(), "Number,Title,Minutes\n1m1,Pursuit,25") fails Unreadable {
    reason: "Row 2: More than one cue could be 1m1 Pursuit. Give each its own number first.",
  }
}

test "cues that have the same title and no number can't be updated" {
  plan = plan_of([], [cue(1, 10), Cue { ..cue(2, 20), title: "cue 1" }])
  expect read(plan, "Title,Minutes\nCue 1,25") fails Unreadable {
    reason: "Row 2: More than one cue could be Cue 1. Give each its own number first.",
  }
}

test "a row is refused if an earlier one was about the same cue, or added its number" {
  expect read(two_versions(), "Number,Title,Minutes\n1m1,Chase,5\n1m1,chase,6") fails Unreadable {
    reason: "Row 3: 1m1 chase is listed twice.",
  }

  expect reason("Number,Title,Minutes\n1m1,Chase,5\n1m1,Hush,6")
    == "Row 3: 1m1 Hush is listed twice."
}
