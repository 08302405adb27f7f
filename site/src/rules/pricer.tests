import ./fixtures { Sketch, cues_from, horn, plan_of }
import ./hiring { Bill }
import ./score { Instrument }

test "the quick price is the same as the bill" (
  terms: Terms,
  premium: Share,
  cartage: Rate,
  sketches: [Sketch],
) {
  cues = cues_from(sketches)
  var plan = plan_of([], cues, terms: terms)
  plan.save_instrument(Instrument { ..horn, premium, cartage })
  backward: List<Size> = List.filled_by(cues.size, at => cues.size - 1 - at)
  bill = Bill(terms, plan.instruments, cues.reversed())
  pricer = Pricer(plan)
  expect pricer.price(backward).plus(Price { cents: pricer.cartage(backward) })
    == Price { cents: bill.total.units, idle: bill.idle() }
  expect pricer.running_time(backward) == bill.running_time
}
