import ./fixtures { Costs, Sketch, cue, cues_from, horn, plan_of, with_costs }
import ./hiring { Bill }

test "the quick price is the same as the bill" (terms: Terms, sketches: [Sketch], costs: Costs?) {
  plan = with_costs(plan_of([], cues_from(sketches), terms: terms), costs)
  backward: List<Size> = List.filled_by(sketches.size, at => sketches.size - 1 - at)
  bill = Bill(plan.terms, plan.instruments, plan.cues.reversed())
  pricer = Pricer(plan)
  expect pricer.price(backward).plus(Price { cents: pricer.cartage(backward) })
    == Price { cents: bill.total.units, idle: bill.idle() }
  expect pricer.running_time(backward) == bill.running_time
}

test "chairs that come and go together are priced apart if one plays past its agreed fee" {
  var plan = plan_of([], [cue(1, 20, horns: 2), cue(2, 200, horns: 1), cue(3, 20, horns: 2)])
  plan.save_instrument(Instrument { ..horn, agreed_fee: 320.00 })
  expect Pricer(plan).price([0, 1, 2]) == Price { cents: 40_000 + 32_000, idle: 200 }
}
