import time { Date }
import ./fixtures { cue, ids_in, march, plan_of, session }

fn two_cue_plan(second: Cue, monday: Session = session(10, day: 8)) -> Plan {
  plan_of([monday, session(20, day: 9)], [cue(1, 40, horns: 4, session: 10), second])
}

fn to_monday(plan: Plan) -> Proposal? {
  propose(plan, march(1), [RunningOrder { session: 10, cues: [2, 1] }])
}

test "a proposal says what moves and what that saves" {
  proposal = to_monday(two_cue_plan(cue(2, 5, horns: 3, session: 20))) else panic("that's allowed")
  expect ids_in(proposal.after, 10) == [2, 1]
  expect proposal.saving == 900.00
  expect proposal.moves().map(it => (it.cue.id, it.from?.id, it.to.id)) == [(2, some(20), 10)]
}

test "the idle time that's saved leaves out what's still there" {
  cues = [
    cue(1, 10, horns: 1, violins: 1, session: 10),
    cue(2, 20, session: 10),
    cue(3, 10, horns: 1, session: 10),
    cue(4, 10, violins: 1, session: 10),
  ]

  // The horn waited 20 minutes and the violin 30. Now the violin waits 10.
  proposal = propose(plan_of([session(10, day: 8)], cues), march(1), [
    RunningOrder { session: 10, cues: [1, 3, 4, 2] },
  ])
  expect proposal?.idle_saved() == 40
}

test "parts that are ready on the day are in time, but not a day later or with no date" {
  expect to_monday(two_cue_plan(cue(2, 5, session: 20, ready: 8))) is not none
  expect to_monday(two_cue_plan(cue(2, 5, session: 20, ready: 9))) is none
  expect to_monday(two_cue_plan(Cue { ..cue(2, 5), parts_ready: none })) is none
}

test "parts are compared by their whole date, and not just by the day of the month" {
  (ready, is_in_time) = each(("2026-12-31", true), ("2027-04-01", false), ("9999-01-01", false))
  plan = two_cue_plan(Cue { ..cue(2, 5, session: 20), parts_ready: Date.parse(ready) })
  expect (to_monday(plan) is not none) == is_in_time
}

test "an order that names a cue or a session that's gone is refused" {
  order = each(RunningOrder { session: 10, cues: [3] }, RunningOrder { session: 30, cues: [2] })
  expect propose(two_cue_plan(cue(2, 5)), march(1), [order]) is none
}

test "a pin, a lock and a full session each refuse a move" {
  expect to_monday(two_cue_plan(Cue { ..cue(2, 5, session: 20), is_pinned: true })) is none
  expect to_monday(two_cue_plan(cue(2, 5), monday: Session {
    ..session(10, day: 8),
    is_locked: true,
  })) is none

  expect to_monday(two_cue_plan(cue(2, 10), monday: session(10, day: 8, length: 50))) is not none
  expect to_monday(two_cue_plan(cue(2, 11), monday: session(10, day: 8, length: 60))) is none
}

test "a proposal doesn't overwrite a plan that has changed since" {
  var plan = two_cue_plan(cue(2, 5, session: 20))
  proposal = to_monday(plan) else panic("that's allowed")
  plan.remove_cue(1)
  proposal.apply(edit plan, march(1))
  expect (ids_in(plan, 10), ids_in(plan, 20)) == ([], [2])
}
