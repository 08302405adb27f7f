import ./fixtures {
  Costs, Placed, alphorn, cue, doubled, doubling_horn, horn, ids_in, plan_of, session, three_days,
  tuba, violin, with_costs,
}
import ./terms { Share }

// Its sessions aren't listed by date, and Cue 4 is in neither.
fn four_horn_cues() -> Plan {
  plan_of(
    [session(20, day: 9), session(10, day: 8)],
    [
      cue(1, 20, horns: 2, session: 10),
      cue(2, 20, horns: 1, session: 20),
      cue(3, 20, horns: 3, session: 10),
      cue(4, 20, horns: 4),
    ],
  )
}

test "the total counts each session's players, and no cue that hasn't been placed" {
  expect four_horn_cues().total() == 1200.00
}

test "sessions are listed by date" {
  expect four_horn_cues().sessions_by_date().map(it => it.id) == [10, 20]
}

test "sessions on one day are listed by when they start" {
  evening = Session { ..session(30, day: 8), start: 18 * 60 }
  plan = plan_of([session(20, day: 9), evening, session(10, day: 8)], [])
  expect plan.sessions_by_date().map(it => it.id) == [10, 30, 20]
}

test "a cue is placed before another, or last, or taken out" {
  var plan = four_horn_cues()
  plan.place(2, 10, before: 3)
  plan.place(4, 10)
  plan.place(1, none)
  expect (ids_in(plan, 10), ids_in(plan, 20), ids_in(plan, none)) == ([2, 3, 4], [], [1])
  expect plan.place(1, 99) fails :no_such_session
  expect plan.place(99, 10) fails :no_such_cue
}

test "a changed cue keeps its place" {
  var plan = four_horn_cues()
  plan.save_cue(cue(1, 45, session: 10))
  expect plan.cues_in(10).map(it => (it.id, it.minutes)) == [(1, 45), (3, 20)]
  expect plan.unused_id() == 21
}

test "removing a session keeps its cues" {
  var plan = four_horn_cues()
  plan.remove_session(10)
  expect ids_in(plan, none) == [1, 3, 4]
}

test "an instrument can go only if no cue needs it" {
  var plan = four_horn_cues()
  expect plan.remove_instrument(horn.id) fails :instrument_in_use
  plan.remove_instrument(violin.id)
  expect plan.save_cue(cue(5, 10, violins: 1)) fails :no_such_instrument
}

test "a saved plan reads back, unless it has been damaged" {
  saved = json.encode(four_horn_cues())
  expect json.try_decode<Plan>(saved) == four_horn_cues()
  expect json.try_decode<Plan>(saved.replace(`"session":20`, `"session":21`)) is none
  expect json.try_decode<Plan>(saved.replace(`"id":4`, `"id":3`)) is none
}

test "a later session pays cartage only for the chairs that it's first to hire" {
  early = Session { ..session(20, day: 8), start: each(9 * 60, 10 * 60) }
  cues = [cue(1, 5, horns: 3, session: 10), cue(2, 5, horns: 2, session: 20), cue(3, 5, horns: 4)]
  var plan = plan_of([early, session(10, day: 8)], cues)
  plan.save_instrument(Instrument { ..horn, cartage: 7.00 })
  expect [20, 10].map(id => plan.bill(id).sections[0].bookings.map(it => it.extras.cartage.units))
    == [[700, 700], [0, 0, 700]]
}

test "cartage goes to each chair as it's first met on each date, going along the board" (
  placed: [Placed; 6],
  costs: Costs,
) {
  plan = with_costs(three_days(placed, false), costs)
  var met = Set<Text>()
  for day in plan.sessions_by_date() {
    for section in plan.bill(day.id).sections {
      for booking in section.bookings {
        is_first = met.add("{day.date} {section.instrument.name} {booking.chair}")
        expect booking.extras.cartage == if is_first { section.instrument.cartage } else { 0.00 }
      }
    }
  }
}

fn with_tuba() -> Plan {
  var plan = four_horn_cues()
  plan.save_instrument(doubling_horn)
  plan.save_cue(doubled(cue(1, 20, horns: 2, session: 10), tuba, [2]))
  plan
}

test "a cue can only give a listed double to a chair that it uses" {
  var plan = with_tuba()
  expect plan.save_cue(doubled(cue(5, 20, horns: each(0, 2)), alphorn, [3])) fails :unused_chair(
    "Horn/Alphorn",
    3,
  )
  expect plan.save_cue(doubled(cue(5, 20, horns: 2), Double { ..tuba, id: 3 }, [
    1,
  ])) fails :no_such_double
  expect plan == with_tuba()
}

test "a double that a cue uses can be renamed, but not removed" {
  var plan = with_tuba()
  expect plan.save_instrument(Instrument { ..horn, doubles: [alphorn] }) fails :double_in_use(tuba)
  plan.save_instrument(Instrument { ..horn, doubles: [Double { ..tuba, name: "Tuben" }] })
  expect plan.bill(10).sections[0].bookings.map(it => it.doubles.join("")) == ["", "Tuben", ""]
}

test "a plan with doubles reads back, unless one is listed twice, unlisted or on a chair that's unused" {
  saved = json.encode(with_tuba())
  expect json.try_decode<Plan>(saved) == with_tuba()
  (sound, damaged) = each(
    (`"chair":2`, `"chair":3`),
    (`"chair":2`, `"chair":0`),
    (`"double":1`, `"double":3`),
    (`"id":2,"name":"Alphorn"`, `"id":1,"name":"Alphorn"`),
  )
  expect json.try_decode<Plan>(saved.replace(sound, damaged)) is none
}

test "an instrument isn't saved with a double whose name is blank or is another's" {
  var plan = with_tuba()
  doubles: List<Double> = [tuba, Double { ..alphorn, name: each(" ", "WAGNER tuba") }]
  expect plan.save_instrument(Instrument { ..horn, doubles }) fails :misnamed(_)
  expect plan == with_tuba()
}

// A share of a sum, found by counting up the cents.
fn rounded_up(cents: Int, parts: Int, of: Int) -> Int {
  var share = cents * parts / of
  while share * of < cents * parts { share += 1 }
  share
}

test "the total is what the extras make of each player's fee, worked out one player at a time" (
  placed: [Placed; 6],
  costs: Costs,
  first_double: Share,
  further_double: Share,
) {
  var plan = with_costs(three_days(placed, false), costs)
  plan.terms = Terms { ..plan.terms, first_double, further_double }
  var cents = 0, carted = Set<Text>()
  for day in plan.sessions {
    bill = plan.bill(day.id)
    cents += bill.room_fee.units
    for section in bill.sections {
      one = section.instrument
      for booking in section.bookings {
        var played = Set<Int>(), percent = 0
        for it in plan.cues_in(day.id).flat_map(own => own.doublings.keys()) {
          if it.instrument == one.id and it.chair == booking.chair and played.add(it.double) {
            percent += if played.size == 1 { first_double } else { further_double }
          }
        }

        var fee = booking.fee.units
        if one.agreed_fee is some(agreed) {
          own = plan.cues_in(day.id).filter(it => it.need(one.id) >= booking.chair)
          least = [Int(plan.terms.minimum_booking), own.sum(it => it.minutes)]
          fee = agreed.units
          for minutes in least { fee = max(fee, rounded_up(one.rate.units, minutes, 60)) }
        }

        premium = if booking.chair == 1 { rounded_up(fee, one.premium, 100) } else { 0 }
        wages = fee + premium + rounded_up(fee, percent, 100)
        cents += wages + rounded_up(wages, costs.on_cost_percent.units, 10_000)
        if carted.add("{day.date} {one.id} {booking.chair}") { cents += one.cartage.units }
      }
    }
  }

  expect plan.total().units == cents
}
