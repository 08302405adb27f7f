import ./fixtures {
  Costs, Day, Placed, cue, horn, ids_in, locked_before, march, plan_of, session, three_days,
  with_costs,
}
import ./score { Instrument }
import ./terms { Money }

// Two sessions, and a short cue that brings four horns to the strings' day.
fn with_fanfare(fanfare: Cue, first_length: Int = 240) -> Plan {
  plan_of(
    [session(10, day: 8, length: first_length), session(20, day: 9)],
    [
      cue(1, 20, horns: 4, violins: 2, session: 10),
      cue(2, 20, horns: 4, violins: 2, session: 10),
      cue(3, 30, violins: 2, session: 20, ready: 9),
      cue(4, 30, violins: 2, session: 20, ready: 9),
      fanfare,
    ],
  )
}

fn only(plan: Plan) -> Advice {
  [one] = advise(plan, march(1)) else panic("there should be one piece of advice")
  one
}

test "a short cue that brings in the brass is sent to where they're already hired" {
  advice = only(with_fanfare(cue(5, 5, horns: 4, session: 20)))
  expect advice.concern is :burden(_, _) and advice.remedy?.saving == 1200.00
}

test "if its parts won't be ready by then, it stays, and the reason is given" {
  advice = only(with_fanfare(cue(5, 5, horns: 4, session: 20, ready: 9)))
  expect advice.remedy is none
  expect advice.excuses.map(it => (it.session.id, it.obstacle)) == [(10, some(Obstacle.no_parts))]
}

test "pinning a cue ends the advice about it" {
  expect advise(with_fanfare(Cue { ..cue(5, 5, horns: 4, session: 20), is_pinned: true }), march(1))
    == []
}

test "a cue that's too soon for its parts is moved, even if that costs more" {
  advice = only(with_fanfare(cue(5, 5, horns: 4, violins: 2, session: 10, ready: 9)))
  expect advice.concern is :late_parts(_, _) and advice.remedy?.saving == -1200.00
}

test "a session that runs over loses the cheapest cue that's long enough" {
  advice = only(with_fanfare(cue(5, 10, violins: 2, session: 10), first_length: 45))
  expect advice.concern is :overrun(_, 5)
  expect advice.remedy.map(it => ids_in(it.after, 10)) == [1, 2]
}

test "a cue that isn't placed goes where it adds least" {
  advice = only(with_fanfare(cue(5, 5, horns: 2)))
  expect advice.remedy.map(it => (it.moves()[0].to.id, it.saving.units)) == (10, 0)
}

test "cues that have nowhere to go don't hide one that could be placed" {
  cues = [cue(1, 5, ready: 20), cue(2, 5, ready: 20), cue(3, 300), cue(4, 5, horns: 1)]
  advice = advise(plan_of([session(10, day: 8)], cues), march(1))
  expect advice.filter_map(it => it.remedy.map(remedy => ids_in(remedy.after, 10))) == [[4]]
}

test "a cue isn't moved for small change" {
  (rate, offers) = each((Money.units(333), 0), (Money.units(334), 1))
  cues = [
    cue(1, 10, horns: 1, session: 10),
    cue(2, 10, horns: 1, session: 20),
    cue(3, 10, session: 20, ready: 9),
  ]
  var plan = plan_of([session(10, day: 8), session(20, day: 9, length: 20)], cues)
  plan.save_instrument(Instrument { ..horn, rate })
  expect advise(plan, march(1)).size == offers
}

test "no advice is given about an empty plan" { expect advise(Plan("Empty"), march(1)) == [] }

// The least that the plan could cost with this cue in another session, found the slow way.
fn cheapest_by_hand(plan: Plan, moving: Cue) -> Int? {
  var totals = List<Int>()
  for target in plan.sessions {
    if target.id == moving.session or target.is_locked { continue }
    if not (moving.parts_ready is some(day) and day <= target.date) { continue }
    for next in ids_in(plan, target.id).map(id => some(id)) + [none] {
      var tried = plan
      tried.place(moving.id, target.id, before: next)
      if tried.bill(target.id).running_time <= target.length { totals.push(tried.total().units) }
    }
  }

  totals.min()
}

test "a burden's remedy is the best move there is" (
  placed: [Placed; 8],
  is_locked: Bool,
  costs: Costs?,
) {
  plan = with_costs(three_days(placed, is_locked), costs)
  for advice in advise(plan, march(1)) {
    :burden(burden, _) = advice.concern else continue
    best = cheapest_by_hand(plan, burden.cue) else plan.total().units
    if best < plan.total().units { expect advice.remedy?.after.total().units == best }
    if advice.remedy is some(remedy) { expect remedy.saving > 0.00 }
  }
}

test "a saving or a new order always comes with a remedy that helps" (
  placed: [Placed; 8],
  is_locked: Bool,
  costs: Costs?,
) {
  for advice in advise(with_costs(three_days(placed, is_locked), costs), march(1)) {
    if advice.concern is :cheaper_elsewhere(_, _) | :untidy(_) {
      remedy = advice.remedy else panic("the search broke a rule")
      expect (remedy.saving.units, remedy.idle_saved()) > (0, 0)
    }
  }
}

// The proofs would allow advice that never had anything to offer.
test "each cue that's too soon for its parts is named, and gets the best move if it has any" (
  placed: [Placed; 8],
  is_locked: Bool,
  costs: Costs?,
) {
  plan = with_costs(three_days(placed, is_locked), costs)
  advice = advise(plan, march(1))
  for one in plan.cues {
    home = plan.session(one.session) else continue
    found = advice.filter(it => it.concern == :late_parts(one, home))
    is_late = (one.parts_ready else march(31)) > home.date
    expect found.size == if is_late { 1 } else { 0 }
    if is_late and not one.is_pinned and not home.is_locked {
      best = cheapest_by_hand(plan, one) else continue
      expect found[0].remedy?.after.total().units == best
    }
  }
}

test "a cue that's offered a first session gets the cheapest that it could have" (
  placed: [Placed; 8],
  is_locked: Bool,
  costs: Costs?,
) {
  plan = with_costs(three_days(placed, is_locked), costs)
  waiting = advise(plan, march(1)).filter(it => it.concern is :not_placed(_))
  expect waiting.size == min(3, plan.cues.count(it => it.session is none and not it.is_pinned))
  for advice in waiting {
    one = advice.concern.cue() else panic("it's about a cue")
    expect advice.remedy?.after.total().units == cheapest_by_hand(plan, one)
  }
}

test "as many waiting cues are offered a session as can have one, up to three" (
  placed: [Placed; 8],
  is_locked: Bool,
  costs: Costs?,
) {
  var plan = with_costs(three_days(placed, is_locked), costs)
  for at in 0..5 { plan.place(100 + at, none) }
  placeable =
    plan.cues_in(none).count(it => not it.is_pinned and cheapest_by_hand(plan, it) is not none)
  offers =
    advise(plan, march(1)).count(it => it.concern is :not_placed(_) and it.remedy is not none)
  expect offers == min(3, placeable)
}

test "each session that runs over is named, and is shortened if any of its cues can move" (
  placed: [Placed; 8],
  is_locked: Bool,
  costs: Costs?,
) {
  plan = with_costs(three_days(placed, is_locked), costs)
  advice = advise(plan, march(1))
  for day in plan.sessions {
    over = plan.bill(day.id).running_time - day.length
    found = advice.filter(it => it.concern == :overrun(day, over))
    expect found.size == if over > 0 { 1 } else { 0 }
    if over <= 0 { continue }

    movable = plan.cues_in(day.id).filter(it => {
      not it.is_pinned and not day.is_locked and cheapest_by_hand(plan, it) is not none
    })

    minutes_over = movable.map(it => {
      var without = copy plan
      without.remove_cue(it.id)
      max(0, without.bill(day.id).running_time - day.length)
    })

    expect found[0].remedy.map(it => max(0, it.after.bill(day.id).running_time - day.length))
      == minutes_over.min()
  }
}

test "a session whose day has passed gets the advice that it would if it were locked" (
  placed: [Placed; 8],
  is_locked: Bool,
  days_gone: Day,
) {
  (plan, today) = (three_days(placed, is_locked), march(1 + days_gone))
  expect advise(plan, today).map(it => (it.concern.key(), it.remedy?.after.cues))
    == advise(locked_before(plan, today), march(1))
      .map(it => (it.concern.key(), it.remedy?.after.cues))
}
