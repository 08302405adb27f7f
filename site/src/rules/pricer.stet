// Prices a running order quickly, for the searches that try thousands of them. The figures that the
// page shows come from `Bill`, and a test holds this to the same answers.
import ./hiring { hired }
import ./plan { Plan }
import ./score { Count, Cue, Doubling, Instrument }
import ./terms { Length, Money, Rate, Share, Terms }

// Money comes first, and idle time settles a tie.
pub data Price { cents: Int = 0, idle: Int = 0 }
pub Price is Ordered

pub fn Price.plus(self, other: Price) -> Price {
  Price { cents: @cents + other.cents, idle: @idle + other.idle }
}

pub fn Price.minus(self, other: Price) -> Price {
  Price { cents: @cents - other.cents, idle: @idle - other.idle }
}

// A chair that may earn more than the rest of its section. For each double that it ever plays,
// `doubles` says whether each cue has it do so.
data Earner { chair: Int, premium: Share, doubles: List<List<Bool>> }

// How many of one instrument each cue needs.
data Part {
  rate: Rate,
  agreed_fee: Rate?,
  cartage: Rate,
  needs: List<Count>,
  earners: List<Earner>,
}

fn earners_of(instrument: Instrument, cues: [Cue]) -> List<Earner> {
  var earners = List<Earner>()
  for chair in 1..=hired(cues, instrument.id) {
    premium = if chair == 1 { instrument.premium } else { 0 }
    var doubles = instrument.doubles.map(double => {
      cues.map(cue => cue.doublings.has(Doubling {
        instrument: instrument.id,
        double: double.id,
        chair,
      }))
    })

    doubles.retain(is_in => is_in.has(true))
    if premium > 0 or not doubles.is_empty() { earners.push(Earner { chair, premium, doubles }) }
  }

  earners
}

// A cue is known here by its position in the plan's list.
pub type Pricer { terms: Terms, minutes: List<Length>, parts: List<Part> }

pub fn Pricer.new(plan: Plan) -> Pricer {
  Pricer {
    terms: plan.terms,
    minutes: plan.cues.map(cue => cue.minutes),
    parts: plan.instruments_in_use().map(one => Part {
      rate: one.rate,
      agreed_fee: one.agreed_fee,
      cartage: one.cartage,
      needs: plan.cues.map(cue => cue.need(one.id)),
      earners: earners_of(one, plan.cues),
    }),
  }
}

pub fn Pricer.running_time(self, order: [Size]) -> Int {
  @terms.finishes_at(order.sum(cue => @minutes[cue]))
}

// An instrument with an agreed fee, cartage, a premium or a double counts as this many plain ones.
// It's a generous round figure: giving the first three to every instrument of the example a little
// more than doubles a search's work. The planner's limits were tuned with it as it is.
const effort_if_not_plain = 4

// Roughly how much work it is to price this many cues. Each instrument that the score uses counts
// for each of them, and a plain one counts as 1.
pub fn Pricer.effort(self, cues: Size) -> Int {
  cues * @parts.sum(part => {
    is_plain = part.agreed_fee is none and part.cartage == 0.00 and part.earners.is_empty()
    if is_plain { 1 } else { effort_if_not_plain }
  })
}

pub fn Pricer.has_cartage(self) -> Bool { @parts.any(part => part.cartage > 0.00) }

// The cartage for a date on which these cues are recorded, in cents. Whichever sessions they're in,
// each chair that they need gets it once.
pub fn Pricer.cartage(self, cues: [Size]) -> Int {
  var cents = 0
  for part in @parts {
    if part.cartage == 0.00 { continue }
    var chairs: Count = 0
    for cue in cues { chairs = max(chairs, part.needs[cue]) }
    cents += chairs * part.cartage.units
  }

  cents
}

// This leaves out cartage, which depends on the date's other sessions.
pub fn Pricer.price(self, order: [Size]) -> Price {
  var offsets: List<Int> = [0]
  for at, cue in order { offsets.push(offsets[at] + @minutes[cue]) }

  var total = Price { cents: @terms.room_fee(@running_time(order)).units }
  for part in @parts { total = total.plus(@price_part(part, order, offsets)) }
  total
}

// A higher chair's stay lies within a lower one's. So this closes in from both ends of the order,
// and prices all the chairs that come and go together at once.
fn Pricer.price_part(self, part: Part, order: [Size], offsets: [Int]) -> Price {
  var cents = 0, present = 0, priced = 0, first = 0, last = order.size - 1
  loop {
    while first <= last and part.needs[order[first]] <= priced { first += 1 }
    if first > last { break }
    while part.needs[order[last]] <= priced { last -= 1 }

    var chairs = min(part.needs[order[first]], part.needs[order[last]]) - priced
    from = if @terms.calls_are_staggered { offsets[first] } else { 0 }
    to = offsets[last + 1]
    stay = if @terms.breaks_are_paid {
      @terms.finishes_at(to) - @terms.resumes_at(from)
    } else {
      to - from
    }

    fee = if part.agreed_fee is some(agreed) {
      // The least that they can get goes by their playing, so these chairs must share every cue.
      var playing = 0
      for cue in order[first..last + 1] {
        if part.needs[cue] <= priced { continue }
        playing += @minutes[cue]
        chairs = min(chairs, part.needs[cue] - priced)
      }

      @terms.agreed_pay(part.rate, agreed, playing).0
    } else {
      @terms.fee(part.rate, stay)
    }

    plain = @cents_for(fee, 0, 0)
    cents += chairs * plain
    for earner in part.earners {
      if not (priced < earner.chair <= priced + chairs) { continue }
      doubles = earner.doubles.count(is_in => order.any(cue => is_in[cue]))
      cents += @cents_for(fee, earner.premium, doubles) - plain
    }

    present += chairs * (to - from)
    priced += chairs
  }

  Price { cents, idle: present - order.sum(cue => part.needs[cue] * @minutes[cue]) }
}

fn Pricer.cents_for(self, fee: Money, premium: Share, doubles: Size) -> Int {
  (fee + @terms.extras(fee, premium, doubles, 0.00).sum()).units
}
