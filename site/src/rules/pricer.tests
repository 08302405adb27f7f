import ./fixtures { Sketch, band, cues_from, plan_of }
import ./hiring { Bill }

test "the quick price is the same as the bill" (terms: Terms, sketches: [Sketch]) {
  cues = cues_from(sketches)
  backward: List<Size> = List.filled_by(cues.size, at => cues.size - 1 - at)
  bill = Bill(terms, band, cues.reversed())
  pricer = Pricer(plan_of([], cues, terms: terms))
  expect pricer.price(backward) == Price { cents: bill.total.units, idle: bill.idle() }
  expect pricer.running_time(backward) == bill.running_time
}
