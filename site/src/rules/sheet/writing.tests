import ../cue_sheet { doubled_trio, empty, read }
import ../example
import ../fixtures { Costs, Placed, cue, march, plan_of, three_days, with_costs }
import ../orchestra

test "a sheet brings every cue's length, players and date to another plan" (placed: [Placed; 6]) {
  plan = three_days(placed, false)
  sheet = read(empty, write_sheet(plan))
  expect (sheet.added, sheet.updated) == (6, 0)
  expect sheet.plan.cues.map(it => (it.title, it.minutes, it.needs, it.parts_ready))
    == plan.cues.map(it => (it.title, it.minutes, it.needs, it.parts_ready))
}

test "a sheet that's written reads back" {
  var plan = example.example_plan(march(1))
  plan.save_cue(Cue { ..plan.cues[0], title: `=Main "Title"; again` })
  expect read(plan, write_sheet(plan)).plan == plan

  fresh = read(orchestra.blank_plan(""), write_sheet(plan)).plan
  expect fresh.cues.map(it => Cue { ..it, id: 0 })
    == plan.cues.map(it => Cue { ..it, id: 0, session: none })
}

test "a number or a title that a spreadsheet would change is marked as text, and reads back" {
  (name, cell) =
    each(("1.10", "'1.10"), ("01", "'01"), ("3-4", "'3-4"), ("12", "12"), ("2m4", "2m4"))
  plan = plan_of([], [Cue { ..cue(1, 10), slate: name, title: name }])
  expect csv.rows(write_sheet(plan), ',')[1][..3] == [cell, cell, "10"]
  expect read(plan, write_sheet(plan)).plan == plan
}

test "each double has a column after its instrument's" {
  expect write_sheet(doubled_trio()).lines() == [
    "Number,Title,Minutes,Parts ready,Horn,Horn/Wagner tuba,Horn/Alphorn,Violin",
    ",Cue 1,10,2027-03-01,3,2 3,1,2",
  ]
}

test "a sheet brings every cue's doubles to a plan that has others" (
  placed: [Placed; 6],
  costs: Costs,
  other_costs: Costs,
) {
  plan = with_costs(three_days(placed, false), costs)
  other = with_costs(three_days(placed.reversed(), false), other_costs)
  expect read(plan, write_sheet(plan)).plan == plan
  expect read(other, write_sheet(plan)).plan.cues.map(it => it.doublings)
    == plan.cues.map(it => it.doublings)
}
