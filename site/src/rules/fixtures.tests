// A small band for the tests, with rates that are easy to work out by hand.
import time { Date }
import ./plan { Plan }
import ./score { Count, Cue, Double, Doubling, Instrument, Session }
import ./terms { Length, OnCostPercent, Rate, Share, Terms }

pub const horn = Instrument { id: 1, name: "Horn", family: :brass, rate: 100.00 }
pub const violin = Instrument { id: 2, name: "Violin", family: :strings, rate: 60.00 }
pub const band: List<Instrument> = [horn, violin]

pub const tuba = Double { id: 1, name: "Wagner tuba" }
pub const alphorn = Double { id: 2, name: "Alphorn" }
pub const doubling_horn = Instrument { ..horn, doubles: [tuba, alphorn] }

// The cue with these of its horns on a double.
pub fn doubled(take one: Cue, double: Double, chairs: [Int]) -> Cue {
  for chair in chairs {
    one.doublings.add(Doubling { instrument: horn.id, double: double.id, chair })
  }

  one
}

pub fn march(day: Int) -> Date { Date.of(2027, 3, day) else panic("March has no such day") }

pub fn cue(
  id: Int,
  minutes: Length,
  horns: Count = 0,
  violins: Count = 0,
  session: Int? = none,
  ready: Int = 1,
) -> Cue {
  var needs = Map<Int, Count>()
  if horns > 0 { needs[horn.id] = horns }
  if violins > 0 { needs[violin.id] = violins }
  Cue { id, title: "Cue {id}", minutes, needs, parts_ready: march(ready), session }
}

pub fn session(id: Int, day: Int, length: Length = 240) -> Session {
  Session { id, name: "Session {id}", date: march(day), start: 10 * 60, length }
}

// The room is free here, so that the figures are only the players' fees.
pub fn plan_of(sessions: [Session], cues: [Cue], terms: Terms = Terms { room_rate: 0.00 }) -> Plan {
  var plan = Plan("Test", terms: terms)
  for instrument in band { plan.save_instrument(instrument) }
  for one in sessions { plan.save_session(one) }
  for one in cues { plan.save_cue(one) }
  plan
}

pub fn ids_in(plan: Plan, id: Int?) -> List<Int> { plan.cues_in(id).map(it => it.id) }

// These types keep generated cues small enough to share players and to run into breaks.
pub type Few = Int where 0 <= it <= 4
pub type Short = Int where 1 <= it <= 70
pub data Sketch { minutes: Short, horns: Few, violins: Few }

pub fn cues_from(sketches: [Sketch]) -> List<Cue> {
  List.filled_by(sketches.size, at => {
    sketch = sketches[at]
    cue(100 + at, sketch.minutes, horns: sketch.horns, violins: sketch.violins)
  })
}

// A generated cue, in one of three sessions or in none. Those are on the 1st, 2nd and 3rd of March.
pub type Day = Int where 0 <= it <= 3
pub data Placed { sketch: Sketch, home: Day, ready: Day, is_pinned: Bool }

pub fn three_days(placed: [Placed], is_second_locked: Bool) -> Plan {
  var cues = cues_from(placed.map(it => it.sketch))
  for at, one in placed {
    cues[at].session = if one.home == 0 { none } else { 10 * one.home }
    cues[at].parts_ready = if one.ready == 0 { none } else { march(one.ready) }
    cues[at].is_pinned = one.is_pinned and at % 3 == 0
  }

  second = Session { ..session(20, day: 2, length: 150), is_locked: is_second_locked }
  sessions = [session(30, day: 3, length: 120), second, session(10, day: 1, length: 200)]
  plan_of(sessions, cues, terms: Terms { minimum_booking: 60, room_minimum: 60 })
}

// Two of the three sessions are short enough that they often run over.
pub fn crowded(placed: [Placed], is_locked: Bool, length: Short) -> Plan {
  var plan = three_days(placed, is_locked)
  for one in copy plan.sessions {
    if one.id != 10 { plan.save_session(Session { ..one, length }) }
  }

  plan
}

// The tests' own reckoning, which is negative if there's time to spare.
pub fn minutes_over(plan: Plan, one: Session) -> Int { plan.bill(one.id).running_time - one.length }

// Extras and agreed fees to lay over `three_days`. A session may be put off by a day, so that it
// shares a date, and then may start before the other, with it or after it.
pub data Costs {
  horn_fee: Few?,
  violin_fee: Few?,
  premium: Share,
  horn_cartage: Few,
  violin_cartage: Few,
  on_cost_percent: OnCostPercent,
  // For the cues in turn, the horn that plays each double, if the cue has that chair.
  doublers: [(Few, Few); 5],
  is_put_off: [Bool; 3],
  hours_later: [Day; 3],
}

pub fn with_costs(take plan: Plan, given: Costs?) -> Plan {
  costs = given else return plan
  sums: List<Rate> = [0.00, 0.01, 12.50, 150.00, 2000.00]

  // Some of these fall short of the minimum booking, and some only of a long time's playing.
  fees: List<Rate> = [0.00, 100.00, 130.01, 320.00, 900.00]
  plan.terms.on_cost_percent = costs.on_cost_percent
  plan.save_instrument(Instrument {
    ..doubling_horn,
    agreed_fee: costs.horn_fee.map(at => fees[at]),
    premium: costs.premium,
    cartage: sums[costs.horn_cartage],
  })

  plan.save_instrument(Instrument {
    ..violin,
    agreed_fee: costs.violin_fee.map(at => fees[at]),
    cartage: sums[costs.violin_cartage],
  })

  for at, one in copy plan.cues {
    (on_tuba, on_alphorn) = costs.doublers[at % costs.doublers.size]
    var changed = one
    for (double, chair) in [(tuba, on_tuba), (alphorn, on_alphorn)] {
      if 1 <= chair <= one.need(horn.id) { changed = doubled(changed, double, [chair]) }
    }

    plan.save_cue(changed)
  }

  for at, one in copy plan.sessions {
    date = march(min(3, one.date.day + if costs.is_put_off[at] { 1 } else { 0 }))
    plan.save_session(Session { ..one, date, start: one.start + 60 * costs.hours_later[at] })
  }

  plan
}

// The plan as it would be had she locked each session once its day was over.
pub fn locked_before(take plan: Plan, today: Date) -> Plan {
  for one in copy plan.sessions {
    if one.date < today { plan.save_session(Session { ..one, is_locked: true }) }
  }

  plan
}
