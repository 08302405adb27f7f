// Who a session hires, when each of them comes and goes, and what they're paid. Each function here
// takes one session's cues, in the order that they're recorded. `earlier` has the cues of the
// sessions that come before it on the same date, whose players have had their cartage.
import ./score { Count, Cue, Double, Doubling, Instrument, total_minutes }
import ./terms { Basis, Extras, Money, Terms }

// One player's day. Times are in minutes from the start of the session.
pub data Booking {
  // An instrument's chairs count from 1. A cue for three horns uses the first three.
  chair: Int,
  call: Int,
  release: Int,
  playing: Int,
  // How long they wait while others record. Breaks don't count.
  idle: Int,
  // The time that the clock would pay them for, which the chart draws whatever their fee's basis.
  // The time that their fee is really for is `Call.paid`.
  minutes_by_clock: Int,
  fee: Money,
  basis: Basis = :clock,
  // The names of the doubles that they play.
  doubles: List<Text> = [],
  extras: Extras = Extras {},
}

pub fn Booking.total(self) -> Money {
  claim result.units
    == @fee.units
      + @extras.premium.units
      + @extras.doubling.units
      + @extras.cartage.units
      + @extras.on_costs.units

  @fee + @extras.sum()
}

// A session hires the largest number of each instrument that any of its cues needs.
pub fn hired(cues: [Cue], instrument: Int) -> Count {
  claim every cue in cues { cue.need(instrument) <= result }
  claim result == 0 or any cue in cues { cue.need(instrument) == result }

  var most: Count = 0
  for cue in cues { most = max(most, cue.need(instrument)) }
  most
}

// The minutes that the first `count` cues take to record.
spec fn work_in(cues: [Cue], count: Int) -> Int { cues[..count].sum(cue => cue.minutes) }

// A cue starts in the first minute of recording that the cues before it leave free.
pub fn start_of(terms: Terms, cues: [Cue], position: Size) -> Int {
  claim result >= 0 and terms.is_recording(result)
  claim terms.recorded_by(result) == work_in(cues, position)

  terms.resumes_at(total_minutes(cues[..position]))
}

// It ends with its own last minute, and not after a break that follows.
pub fn end_of(terms: Terms, cues: [Cue], position: Size) -> Int {
  claim result > 0 and terms.is_recording(result - 1)
  claim terms.recorded_by(result) == work_in(cues, position + 1)

  terms.finishes_at(total_minutes(cues[..position + 1]))
}

// How long the session runs, with its breaks.
pub fn running_time(terms: Terms, cues: [Cue]) -> Int {
  claim result == if cues.is_empty() { 0 } else { end_of(terms, cues, cues.size - 1) }

  terms.finishes_at(total_minutes(cues))
}

pub fn book(
  terms: Terms,
  cues: [Cue],
  instrument: Instrument,
  chair: Int,
  earlier: [Cue] = [],
) -> Booking {
  proved require any cue in cues { cue.need(instrument.id) >= chair }
  claim result.chair == chair

  // The player is there for the whole of each cue that needs them, and leaves as one of those ends.
  claim every at, cue in cues {
    if cue.need(instrument.id) >= chair {
      result.call <= start_of(terms, cues, at) and end_of(terms, cues, at) <= result.release
    }
  }

  claim any at, cue in cues {
    cue.need(instrument.id) >= chair and end_of(terms, cues, at) == result.release
  }

  // They're called as one of those starts, unless the studio calls everyone for the start.
  claim if terms.calls_are_staggered {
    any at, cue in cues {
      cue.need(instrument.id) >= chair and start_of(terms, cues, at) == result.call
    }
  } else {
    result.call == 0
  }

  // They play for all of those cues, and are idle for the rest of the recording while they're
  // there.
  claim result.playing
    == cues.filter(cue => cue.need(instrument.id) >= chair).sum(cue => cue.minutes)
  claim result.playing + result.idle
    == terms.recorded_by(result.release) - terms.recorded_by(result.call)
  claim result.idle >= 0
  claim result.playing + result.idle <= result.release - result.call

  // They get at least the minimum booking, and aren't left unpaid for any time that counts.
  spec counted = if terms.breaks_are_paid {
    result.release - result.call
  } else {
    result.playing + result.idle
  }

  claim result.fee.units * 60 >= instrument.rate.units * terms.minimum_booking
  claim result.fee.units * 60 >= instrument.rate.units * result.playing
  claim if instrument.agreed_fee is some(agreed) {
    (result.fee, result.basis) == terms.agreed_pay(instrument.rate, agreed, result.playing)
  } else {
    result.fee == terms.fee(instrument.rate, counted) and result.basis == :clock
  }

  // The time that they're told they're paid for is the time that the fee is worked out from.
  claim terms.is_paid_time(result.minutes_by_clock, counted, terms.minimum_booking)
  claim match result.basis {
    :clock => terms.is_fee_for(result.fee, instrument.rate, result.minutes_by_clock)
    :agreed => instrument.agreed_fee is some(agreed) and result.fee == agreed
    :guaranteed(minutes) => 0 <= result.fee.units * 60 - instrument.rate.units * minutes < 60
  }

  claim result.doubles == doubles_played(cues, instrument, chair).map(double => double.name)

  // The first chair is the principal, even when playing alone. Cartage goes to a chair that hasn't
  // been hired earlier in the day.
  claim result.extras == terms.extras(
    result.fee,
    if chair == 1 { instrument.premium } else { 0 },
    result.doubles.size,
    if every cue in earlier { cue.need(instrument.id) < chair } {
      instrument.cartage
    } else {
      0.00
    },
  )

  first = cues.find_where(cue => cue.need(instrument.id) >= chair) else panic("a cue needs them")
  last = cues.find_last_where(cue => cue.need(instrument.id) >= chair) else first
  from = if terms.calls_are_staggered { total_minutes(cues[..first]) } else { 0 }
  to = total_minutes(cues[..last + 1])
  (call, release) = (terms.resumes_at(from), terms.finishes_at(to))
  playing = cues.sum(cue => if cue.need(instrument.id) >= chair { cue.minutes } else { 0 })
  stay = if terms.breaks_are_paid { release - call } else { to - from }
  proof playing_fits_between(cues, instrument.id, chair, first, last)
  prove every at in first..=last { from <= work_in(cues, at) and work_in(cues, at + 1) <= to }
  prove playing <= to - from
  prove to - from <= release - call

  (fee, basis) = match instrument.agreed_fee {
    some(agreed) => terms.agreed_pay(instrument.rate, agreed, playing)
    none => (terms.fee(instrument.rate, stay), Basis.clock)
  }

  premium = if chair == 1 { instrument.premium } else { 0 }
  doubles = doubles_played(cues, instrument, chair).map(double => double.name)
  has_been_in = earlier.any(cue => cue.need(instrument.id) >= chair)
  Booking {
    chair,
    call,
    release,
    playing,
    idle: to - from - playing,
    minutes_by_clock: terms.minimum_booking + terms.overtime(stay, terms.minimum_booking),
    fee,
    basis,
    extras: terms.extras(
      fee,
      premium,
      doubles.size,
      if has_been_in { 0.00 } else { instrument.cartage },
    ),
    doubles,
  }
}

// A player has each double that any cue gives their chair, and has it once however many cues do.
fn doubles_played(cues: [Cue], instrument: Instrument, chair: Int) -> List<Double> {
  claim every double: Double {
    is_given = any cue in cues {
      cue.doublings.has(Doubling { instrument: instrument.id, double: double.id, chair })
    }

    result.count(it => it == double)
      == if is_given { instrument.doubles.count(it => it == double) } else { 0 }
  }

  instrument.doubles.filter(double => {
    cues.any(cue => cue.doublings.has(Doubling {
      instrument: instrument.id,
      double: double.id,
      chair,
    }))
  })
}

proof fn playing_fits_between(cues: [Cue], instrument: Int, chair: Int, first: Int, last: Int) {
  require 0 <= first <= last < cues.size
  require every at, cue in cues { cue.need(instrument) < chair or first <= at <= last }
  claim cues.sum(cue => if cue.need(instrument) >= chair { cue.minutes } else { 0 })
    <= work_in(cues, last + 1) - work_in(cues, first)

  (early, during, late) = (cues[..first], cues[first..last + 1], cues[last + 1..])

  // They play in none of the cues before their first,
  prove early.sum(cue => if cue.need(instrument) >= chair { cue.minutes } else { 0 }) == 0

  // or after their last,
  prove late.sum(cue => if cue.need(instrument) >= chair { cue.minutes } else { 0 }) == 0

  // and at most in all of those between.
  prove during.sum(cue => if cue.need(instrument) >= chair { cue.minutes } else { 0 })
    <= during.sum(cue => cue.minutes)
}

// All the players of one instrument that a session hires, who may be none.
pub data Section { instrument: Instrument, bookings: List<Booking> }

pub fn Section.total(self) -> Money { @bookings.sum(booking => booking.total()) }

pub fn Section.idle(self) -> Int { @bookings.sum(booking => booking.idle) }

pub fn hire(terms: Terms, cues: [Cue], instrument: Instrument, earlier: [Cue] = []) -> Section {
  claim identical(result.instrument, instrument)
  claim result.bookings.size == hired(cues, instrument.id)
  claim every at, booking in result.bookings {
    book(terms, cues, instrument, at + 1, earlier: earlier) returns _
      and booking == book(terms, cues, instrument, at + 1, earlier: earlier)
  }

  claim every booking in result.bookings {
    booking.fee.units * 60 >= instrument.rate.units * terms.minimum_booking
  }

  // The chairs that were hired earlier in the day have had their cartage, and the rest get it now.
  claim every at, booking in result.bookings {
    booking.extras.cartage
      == if at < hired(earlier, instrument.id) { 0.00 } else { instrument.cartage }
  }

  count = hired(cues, instrument.id)
  Section {
    instrument,
    bookings: List.filled_by(count, at => book(terms, cues, instrument, at + 1, earlier: earlier)),
  }
}

// An agreed fee never changes who's hired, when they come and go, or the times that the chart
// draws. The two instruments here may differ in anything but their id.
pub proof fn pay_changes_nobodys_day(
  terms: Terms,
  cues: [Cue],
  one: Instrument,
  other: Instrument,
  earlier: [Cue],
) {
  require one.id == other.id

  spec ours = hire(terms, cues, one, earlier: earlier).bookings
  spec theirs = hire(terms, cues, other, earlier: earlier).bookings
  claim ours.size == theirs.size
  claim every at, booking in ours { is_same_day(booking, theirs[at]) }

  prove every at, booking in ours { is_same_day(booking, theirs[at]) } by {
    a_chair_has_the_same_day(terms, cues, one, other, at + 1, earlier)
  }
}

spec fn is_same_day(one: Booking, other: Booking) -> Bool {
  one.chair == other.chair
    and (one.call, one.release) == (other.call, other.release)
    and (one.playing, one.idle) == (other.playing, other.idle)
    and one.minutes_by_clock == other.minutes_by_clock
}

proof fn a_chair_has_the_same_day(
  terms: Terms,
  cues: [Cue],
  one: Instrument,
  other: Instrument,
  chair: Int,
  earlier: [Cue],
) {
  require one.id == other.id and any cue in cues { cue.need(one.id) >= chair }
  claim is_same_day(
    book(terms, cues, one, chair, earlier: earlier),
    book(terms, cues, other, chair, earlier: earlier),
  )
}

// Everyone that a session hires, and what it all costs.
pub type Bill {
  pub readonly sections: List<Section>,
  pub readonly running_time: Int,
  pub readonly room_fee: Money,
  pub readonly total: Money,
}
  // The total is the sum of the lines, to the cent.
  claim @total.units
    == @room_fee.units
      + @sections.sum(section => section.bookings.sum(booking => booking.total().units))

pub fn Bill.new(terms: Terms, instruments: [Instrument], cues: [Cue], earlier: [Cue] = []) -> Bill {
  claim result.sections
    == instruments.map(instrument => hire(terms, cues, instrument, earlier: earlier))
  claim identical(result.sections.map(section => section.instrument), instruments)
  claim result.running_time == running_time(terms, cues)
  claim result.room_fee == terms.room_fee(result.running_time)

  // No cue is ever short of a player, and no player gets less than the minimum booking.
  claim every section in result.sections {
    every cue in cues { cue.need(section.instrument.id) <= section.bookings.size }
  }

  claim every section in result.sections {
    every booking in section.bookings {
      booking.fee.units * 60 >= section.instrument.rate.units * terms.minimum_booking
    }
  }

  sections = instruments.map(instrument => hire(terms, cues, instrument, earlier: earlier))
  length = running_time(terms, cues)
  room_fee = terms.room_fee(length)
  total = room_fee + sections.sum(section => section.total())
  Bill { sections, running_time: length, room_fee, total }
}

pub fn Bill.players(self) -> Int { @sections.sum(section => section.bookings.size) }

pub fn Bill.idle(self) -> Int {
  claim result == @sections.sum(section => section.bookings.sum(booking => booking.idle))

  @sections.sum(section => section.idle())
}
