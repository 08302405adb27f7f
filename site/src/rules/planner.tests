import ./advice
import ./example
import ./fixtures {
  Costs, Day, Placed, cue, horn, ids_in, locked_before, march, plan_of, session, three_days, violin,
  with_costs,
}
import ./score { Cue, Instrument, Session }
import ./terms { Rate }

test "two brass cues leave together, though neither saves anything alone" {
  cues = [
    cue(1, 60, horns: 4, violins: 2, session: 10),
    cue(2, 60, horns: 4, violins: 2, session: 10),
    cue(3, 60, violins: 2, session: 20, ready: 9),
    cue(4, 60, violins: 2, session: 20, ready: 9),
    cue(5, 5, horns: 4, session: 20),
    cue(6, 5, horns: 4, session: 20),
  ]
  plan = plan_of([session(10, day: 8, length: 170), session(20, day: 9, length: 170)], cues)
  expect advice.advise(plan, march(1)) == []

  best = better_plan(plan, march(1), steps: 2000) else panic("there's a better plan")
  expect best.saving == 1200.00
  expect ids_in(best.after, 20).sorted() == [3, 4]
  expect better_plan(best.after, march(1), steps: 2000) is none
}

test "a cue is placed if it can be, even though that costs more" {
  cues = [cue(1, 10, horns: 1), cue(2, 10, horns: 1, ready: 9), cue(3, 300, horns: 1)]
  best = better_plan(plan_of([session(10, day: 8)], cues), march(1), steps: 200)
    else panic("one cue fits")
  expect ids_in(best.after, none) == [2, 3] and best.saving == -300.00
}

test "the example is mended with a few moves, and isn't turned upside down" {
  set_time_limit(120s)  // It searches a full score.
  best =
    better_plan(example.example_plan(march(1)), march(1)) else panic("the example has mistakes")
  expect best.saving > 10_000.00 and best.moves().size <= 10
  expect best.after.cues_in(none).map(it => it.title) == ["Ines Comes Home"]
}

test "there's nothing to plan without cues or without sessions" {
  expect better_plan(plan_of([], [cue(1, 10)]), march(1)) is none
  expect better_plan(plan_of([session(10, day: 8)], []), march(1)) is none
}

// A search that broke a rule would be refused, and so would quietly have nothing to offer.
test "whatever the search finds can be proposed" (placed: [Placed; 8], is_locked: Bool) {
  start = Layout(three_days(placed, is_locked), march(1))
  best = anneal(start, 200, 4.0, 0)
  expect best.proposal(best.lineups) is not none
  expect standing(best, best.lineups, 0) <= standing(start, start.lineups, 0)
}

test "a session whose day has passed is planned round as if it were locked" (
  placed: [Placed; 8],
  is_locked: Bool,
  days_gone: Day,
) {
  (plan, today) = (three_days(placed, is_locked), march(1 + days_gone))
  expect better_plan(plan, today, steps: 50)?.after.cues
    == better_plan(locked_before(plan, today), march(1), steps: 50)?.after.cues
}

test "a cue is moved to the day on which a locked session already pays its cartage" {
  morning = Session { ..session(10, day: 8), start: 6 * 60, is_locked: true }
  cues = [cue(1, 10, horns: 1, session: 10), cue(2, 10, horns: 1, session: 30)]
  var plan = plan_of([morning, session(20, day: 8), session(30, day: 9)], cues)
  expect better_plan(plan, march(1), steps: 200) is none
  plan.save_instrument(Instrument { ..horn, cartage: 150.00 })
  for best in [better_plan(plan, march(1), steps: 200), advice.advise(plan, march(1))[0].remedy] {
    expect best.map(it => (ids_in(it.after, 20), it.saving.units)) == ([2], 15_000)
  }
}

test "the search judges a plan by its full cost" (placed: [Placed; 8], costs: Costs) {
  best = anneal(Layout(with_costs(three_days(placed, false), costs), march(1)), 50, 4.0, 0)
  expect best.proposal(best.lineups)?.after.total().units == standing(best, best.lineups, 0).cents
}

test "the searches send a cue to the session that already pays the dearer agreed fee" {
  cues = [
    Cue { ..cue(1, 10, horns: 1, session: 10), is_pinned: true },
    Cue { ..cue(2, 10, violins: 1, session: 20), is_pinned: true },
    cue(3, 10, horns: 1, violins: 1, session: 10),
  ]
  var plan = plan_of([session(10, day: 8), session(20, day: 9)], cues)
  expect better_plan(plan, march(1), steps: 200) is none
  plan.save_instrument(Instrument { ..violin, agreed_fee: 900.00 })
  for best in [better_plan(plan, march(1), steps: 200), advice.advise(plan, march(1))[0].remedy] {
    expect best.map(it => (ids_in(it.after, 20).sorted(), it.saving.units)) == ([2, 3], 60_000)
  }
}

test "the search is scaled by what players are really paid" {
  var plan = plan_of([], [cue(1, 10, horns: 1, violins: 1)])
  plan.save_instrument(Instrument { ..violin, rate: 0.00, agreed_fee: 900.00 })
  expect typical_fee(plan) == (30_000.0 + 90_000.0) / 2.0
}

test "an instrument that no cue uses changes nothing that's found" (
  placed: [Placed; 8],
  costs: Costs?,
  rate: Rate,
  agreed_fee: Rate?,
  cartage: Rate,
) {
  plan = with_costs(three_days(placed, false), costs)
  var other = copy plan
  other.save_instrument(Instrument { ..horn, id: 3, name: "Unused", rate, agreed_fee, cartage })
  expect better_plan(other, march(1), steps: 50)?.after.cues
    == better_plan(plan, march(1), steps: 50)?.after.cues
}

// With so few steps, each search misses a lot.
test "once the answer is taken, there's no better plan and no suggestion to take" (
  placed: [Placed; 8],
  is_locked: Bool,
  costs: Costs?,
) {
  plan = with_costs(three_days(placed, is_locked), costs)
  taken = better_plan(plan, march(1), steps: 5)?.after else plan
  expect better_plan(taken, march(1), steps: 5) is none
  expect advice.advise(taken, march(1)).all(it => it.remedy is none)
}
