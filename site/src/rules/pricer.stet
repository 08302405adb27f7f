// Prices a running order quickly, for the searches that try thousands of them. The figures that the
// page shows come from `Bill`, and a test holds this to the same answers.
import ./plan { Plan }
import ./score { Count }
import ./terms { Length, Money, Rate, Share, Terms }

// Money comes first, and idle time settles a tie.
pub data Price { cents: Int = 0, idle: Int = 0 }
pub Price is Ordered

pub fn Price.plus(self, other: Price) -> Price {
  Price { cents: @cents + other.cents, idle: @idle + other.idle }
}

pub fn Price.minus(self, other: Price) -> Price {
  Price { cents: @cents - other.cents, idle: @idle - other.idle }
}

// How many of one instrument each cue needs.
data Part { rate: Rate, premium: Share, cartage: Rate, needs: List<Count> }

// A cue is known here by its position in the plan's list.
pub type Pricer { terms: Terms, minutes: List<Length>, parts: List<Part> }

pub fn Pricer.new(plan: Plan) -> Pricer {
  Pricer {
    terms: plan.terms,
    minutes: plan.cues.map(cue => cue.minutes),
    parts: plan.instruments.map(one => Part {
      rate: one.rate,
      premium: one.premium,
      cartage: one.cartage,
      needs: plan.cues.map(cue => cue.need(one.id)),
    }),
  }
}

pub fn Pricer.running_time(self, order: [Size]) -> Int {
  @terms.finishes_at(order.sum(cue => @minutes[cue]))
}

pub fn Pricer.has_cartage(self) -> Bool { @parts.any(part => part.cartage > 0.00) }

// The cartage for a date on which these cues are recorded, in cents. Whichever sessions they're in,
// each chair that they need gets it once.
pub fn Pricer.cartage(self, cues: [Size]) -> Int {
  var cents = 0
  for part in @parts {
    if part.cartage == 0.00 { continue }
    var chairs: Count = 0
    for cue in cues { chairs = max(chairs, part.needs[cue]) }
    cents += chairs * part.cartage.units
  }

  cents
}

// This leaves out cartage, which depends on the date's other sessions.
pub fn Pricer.price(self, order: [Size]) -> Price {
  var offsets: List<Int> = [0]
  for at, cue in order { offsets.push(offsets[at] + @minutes[cue]) }

  var total = Price { cents: @terms.room_fee(@running_time(order)).units }
  for part in @parts { total = total.plus(@price_part(part, order, offsets)) }
  total
}

// A higher chair's stay lies within a lower one's. So this closes in from both ends of the order,
// and prices all the chairs that come and go together at once.
fn Pricer.price_part(self, part: Part, order: [Size], offsets: [Int]) -> Price {
  var cents = 0, present = 0, priced = 0, first = 0, last = order.size - 1
  loop {
    while first <= last and part.needs[order[first]] <= priced { first += 1 }
    if first > last { break }
    while part.needs[order[last]] <= priced { last -= 1 }

    chairs = min(part.needs[order[first]], part.needs[order[last]]) - priced
    from = if @terms.calls_are_staggered { offsets[first] } else { 0 }
    to = offsets[last + 1]
    stay = if @terms.breaks_are_paid {
      @terms.finishes_at(to) - @terms.resumes_at(from)
    } else {
      to - from
    }

    fee = @terms.fee(part.rate, stay)
    plain = @cents_for(fee, 0)
    cents += chairs * plain
    if priced == 0 and part.premium > 0 { cents += @cents_for(fee, part.premium) - plain }
    present += chairs * (to - from)
    priced += chairs
  }

  Price { cents, idle: present - order.sum(cue => part.needs[cue] * @minutes[cue]) }
}

fn Pricer.cents_for(self, fee: Money, premium: Share) -> Int {
  (fee + @terms.extras(fee, premium, 0.00).sum()).units
}
