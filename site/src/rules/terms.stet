// The studio's terms: when the breaks fall, and what an hourly rate comes to.
import json { Json }

pub const minutes_in_a_day = 24 * 60

pub type Money = Decimal(2)
pub type Rate = Money where 0 <= it <= 100_000, "must be from 0 to 100,000"
pub type Minutes = Int where 0 <= it <= minutes_in_a_day, "must be from 0 to 1,440 minutes"
pub type Length = Int where 1 <= it <= minutes_in_a_day, "must be from 1 to 1,440 minutes"
pub type Percent = Int where 100 <= it <= 500, "must be from 100 to 500"

// A percentage of a player's fee that's paid on top of it.
pub type Share = Int where 0 <= it <= 200, "must be from 0 to 200"
pub type OnCostPercent = Decimal(2) where 0 <= it <= 100, "must be from 0 to 100"

// Each of these has a hundred cents.
pub table Currency | code: Str | label: Str {
  usd              | "USD"     | "US dollars"
  eur              | "EUR"     | "Euros"
  gbp              | "GBP"     | "Pounds sterling"
  cad              | "CAD"     | "Canadian dollars"
  aud              | "AUD"     | "Australian dollars"
}

pub data Terms {
  currency: Currency = :usd,
  minimum_booking: Minutes = 180,
  // Time past the minimum booking is paid in whole steps, at this percentage of the rate.
  overtime_step: Length = 15,
  overtime_percent: Percent = 150,
  break_after: Length = 50,
  break_length: Minutes = 10,
  breaks_are_paid: Bool = true,
  // If so, a player is called for their first cue. Otherwise everyone comes at the start.
  calls_are_staggered: Bool = true,
  room_rate: Rate = 425.00,
  room_minimum: Minutes = 180,
  // What a player gets for their first double in a session, and for each further one.
  first_double: Share = 50,
  further_double: Share = 20,
  // Pension and payroll charges.
  on_cost_percent: OnCostPercent = 0.00,
}

pub Terms is Json

// The studio's clock, as the claims know it. From a session's start, a stretch of recording and a
// break take turns. The code works the other way, from minutes recorded to the time, and shares
// nothing with this.
pub spec fn Terms.is_recording(self, minute: Int) -> Bool {
  opaque

  minute % (@break_after + @break_length) < @break_after
}

// How many minutes have been recorded by this time.
pub spec fn Terms.recorded_by(self, time: Int) -> Int {
  opaque

  turn = @break_after + @break_length
  time / turn * @break_after + min(time % turn, @break_after)
}

pub proof fn only_recording_is_counted(terms: Terms, minute: Int) {
  require minute >= 0
  claim terms.recorded_by(0) == 0
  claim terms.recorded_by(minute + 1)
    == terms.recorded_by(minute) + if terms.is_recording(minute) { 1 } else { 0 }
}

// The time at which recording goes on once `recorded` minutes are done, counted from the session's
// start. A break comes when it's due, between two takes of a cue if need be.
pub fn Terms.resumes_at(self, recorded: Int) -> Int {
  require recorded >= 0
  claim result >= 0 and @recorded_by(result) == recorded and @is_recording(result)

  recorded + recorded / @break_after * @break_length
}

// The time at which `recorded` minutes are done. Nobody stays for a break that falls just then.
pub fn Terms.finishes_at(self, recorded: Int) -> Int {
  claim if recorded <= 0 {
    result == 0
  } else {
    result > 0 and @recorded_by(result) == recorded and @is_recording(result - 1)
  }

  if recorded <= 0 { 0 } else { @resumes_at(recorded - 1) + 1 }
}

// Wherever you start counting, a whole break comes before the playing has gone on too long.
pub proof fn breaks_come_in_time(terms: Terms, recorded: u32) {
  claim terms.resumes_at(Int(recorded) + terms.break_after) - terms.resumes_at(recorded)
    == terms.break_after + terms.break_length
  claim terms.resumes_at(recorded) - terms.finishes_at(recorded)
    == if recorded > 0 and recorded % terms.break_after == 0 { terms.break_length } else { 0 }
}

// The time that's paid for is the minimum, and then the fewest whole steps that cover the stay.
pub spec fn Terms.is_paid_time(self, paid: Int, stay: Int, minimum: Int) -> Bool {
  paid >= minimum
    and paid >= stay
    and (paid - minimum) % @overtime_step == 0
    and (paid == minimum or paid - @overtime_step < stay)
}

// How much is paid for beyond a minimum, for a stay of this many minutes.
pub fn Terms.overtime(self, stay: Int, minimum: Minutes) -> Int {
  claim result >= 0 and result % @overtime_step == 0
  claim if stay <= minimum { result == 0 } else { 0 <= minimum + result - stay < @overtime_step }

  max(0, stay - minimum).ceil_div(@overtime_step) * @overtime_step
}

// The minimum booking is at the plain rate, the rest is overtime, and the sum is rounded up.
pub spec fn Terms.is_fee_for(self, fee: Money, rate: Rate, paid: Int) -> Bool {
  // This is in 6,000ths of a cent, since an hour has 60 minutes and a percentage has 100 parts.
  earned = rate.units * (@minimum_booking * 100 + (paid - @minimum_booking) * @overtime_percent)
  0 <= fee.units * 6000 - earned < 6000
}

// What a player earns for a stay. A part of a cent goes to the player.
pub fn Terms.fee(self, rate: Rate, stay: Int) -> Money {
  claim @is_fee_for(result, rate, @minimum_booking + @overtime(stay, @minimum_booking))

  // Nobody gets less than the minimum booking, or less than their rate for the time they stay.
  claim result.units * 60 >= rate.units * @minimum_booking
  claim result.units * 60 >= rate.units * stay

  weighted = @minimum_booking * 100 + @overtime(stay, @minimum_booking) * @overtime_percent
  Money.units((rate.units * weighted).ceil_div(6000))
}

pub proof fn staying_longer_never_pays_less(terms: Terms, rate: Rate, shorter: u32, longer: u32) {
  require shorter <= longer
  claim if terms.fee(rate, longer) returns more { terms.fee(rate, shorter) <= more }
}

// How a fee is arrived at. A player whose agreed fee is too low is `guaranteed` some minutes at
// their plain rate instead.
pub type Basis = clock | agreed | guaranteed(minutes: Int)

// What a player with an agreed fee earns for a session in which they play for this many minutes.
pub fn Terms.agreed_pay(self, rate: Rate, agreed: Rate, playing: Int) -> (Money, Basis) {
  // They get just the agreed sum, unless that's less than their rate for the minimum booking or for
  // their playing. Then they get their rate for the longer of those, rounded up to the cent.
  spec is_enough =
    agreed.units * 60 >= rate.units * @minimum_booking and agreed.units * 60 >= rate.units * playing
  claim match result.1 {
    :agreed => is_enough and result.0 == agreed
    :guaranteed(time) => not is_enough
      and time == max(@minimum_booking, playing)
      and 0 <= result.0.units * 60 - rate.units * time < 60
    :clock => false
  }

  // Nobody gets less than they agreed to, or than they're guaranteed.
  claim result.0 >= agreed
  claim result.0.units * 60 >= rate.units * @minimum_booking
  claim result.0.units * 60 >= rate.units * playing

  minutes = max(@minimum_booking, playing)
  least = Money.units((rate.units * minutes).ceil_div(60))
  if agreed >= least { (agreed, :agreed) } else { (least, :guaranteed(minutes)) }
}

pub proof fn playing_longer_never_pays_less(
  terms: Terms,
  rate: Rate,
  agreed: Rate,
  shorter: u32,
  longer: u32,
) {
  require shorter <= longer
  claim if terms.agreed_pay(rate, agreed, longer) returns more {
    terms.agreed_pay(rate, agreed, shorter).0 <= more.0
  }
}

// What one player costs in one session, besides their fee.
pub data Extras {
  premium: Money = 0.00,
  doubling: Money = 0.00,
  cartage: Money = 0.00,
  on_costs: Money = 0.00,
}

pub fn Extras.sum(self) -> Money { @premium + @doubling + @cartage + @on_costs }

// `part` is this many 10,000ths of `whole` cents, rounded up to the cent.
pub spec fn is_share(part: Money, whole: Int, ten_thousandths: Int) -> Bool {
  0 <= part.units * 10_000 - whole * ten_thousandths < 10_000
}

// `doubles` is how many different ones they play in the session.
pub fn Terms.extras(self, fee: Money, premium: Share, doubles: Size, cartage: Rate) -> Extras {
  claim result.cartage == cartage
  claim is_share(result.premium, fee.units, premium * 100)
  claim if doubles == 0 {
    result.doubling == 0.00
  } else {
    is_share(result.doubling, fee.units, (@first_double + (doubles - 1) * @further_double) * 100)
  }

  claim is_share(
    result.on_costs,
    fee.units + result.premium.units + result.doubling.units,
    @on_cost_percent.units,
  )

  // No extra ever takes anything from a player.
  claim if fee >= 0.00 {
    result.premium >= 0.00 and result.doubling >= 0.00 and result.on_costs >= 0.00
  }

  principal = Money.units((fee.units * premium).ceil_div(100))
  percent = if doubles == 0 { 0 } else { @first_double + (doubles - 1) * @further_double }
  doubling = Money.units((fee.units * percent).ceil_div(100))
  wages = fee + principal + doubling
  on_costs = Money.units((wages.units * @on_cost_percent.units).ceil_div(10_000))
  Extras { premium: principal, doubling, cartage, on_costs }
}

// The room is paid for in the same steps as the players, but has no overtime rate. A session with
// nothing to record can be canceled, and costs nothing.
pub fn Terms.room_minutes(self, length: Int) -> Int {
  claim if length == 0 { result == 0 } else { @is_paid_time(result, length, @room_minimum) }

  if length == 0 { 0 } else { @room_minimum + @overtime(length, @room_minimum) }
}

pub fn Terms.room_fee(self, length: Int) -> Money {
  claim 0 <= result.units * 60 - @room_rate.units * @room_minutes(length) < 60
  claim if length > 0 {
    result.units * 60 >= @room_rate.units * max(length, @room_minimum)
  }

  Money.units((@room_rate.units * @room_minutes(length)).ceil_div(60))
}
