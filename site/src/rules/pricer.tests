import ./fixtures { Costs, Sketch, cues_from, plan_of, with_costs }
import ./hiring { Bill }

test "the quick price is the same as the bill" (terms: Terms, sketches: [Sketch], costs: Costs?) {
  plan = with_costs(plan_of([], cues_from(sketches), terms: terms), costs)
  backward: List<Size> = List.filled_by(sketches.size, at => sketches.size - 1 - at)
  bill = Bill(plan.terms, plan.instruments, plan.cues.reversed())
  pricer = Pricer(plan)
  expect pricer.price(backward).plus(Price { cents: pricer.cartage(backward) })
    == Price { cents: bill.total.units, idle: bill.idle() }
  expect pricer.running_time(backward) == bill.running_time
}
