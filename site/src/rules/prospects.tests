import ./fixtures {
  Costs, Day, Placed, cue, cues_from, ids_in, march, plan_of, session, three_days, with_costs,
}

// The cue at this position, or a new one if there's none.
type Position = Int where 0 <= it <= 6

test "a cue that has a price takes the cheapest place in its new session" (
  placed: [Placed; 6],
  edited: Placed,
  position: Position,
  day: Day,
  costs: Costs?,
) {
  plan = with_costs(three_days(placed, false), costs)
  target = 10 * max(1, day)
  draft = Cue { ..cues_from([edited.sketch])[0], id: 100 + position, session: target }
  :open(saving) = prospect(plan, march(1), draft, target) else return

  totals = (ids_in(plan, target).map(id => some(id)) + [none]).map(next => {
    var tried = copy plan
    tried.save_cue(draft)
    tried.place(draft.id, target, before: next)
    tried.total()
  })

  expect totals.min() == plan.total() - saving
}

test "a session has room for a cue up to its last minute" {
  plan = plan_of([session(10, day: 8, length: 70)], [cue(1, 40, horns: 1, session: 10)])
  expect prospect(plan, march(1), cue(2, 20, horns: 2), 10) == :open(-300.00)
  expect prospect(plan, march(1), cue(2, 21, horns: 2), 10) == :blocked(:no_room)
}

test "a pinned cue is priced elsewhere, and keeps its pin when it's moved by hand" {
  pinned = Cue { ..cue(2, 5, horns: 1, session: 20), is_pinned: true }
  sessions = [session(10, day: 8), session(20, day: 9)]
  plan = plan_of(sessions, [cue(1, 40, horns: 1, session: 10), pinned])
  expect prospect(plan, march(1), pinned, 10) == :open(300.00)
  expect with_cue(plan, march(1), Cue { ..pinned, session: 10 }).cue(2)?.is_pinned == true
}
