// The whole document: a score's cues, the sessions that they're placed in, and the studio's terms.
// The ways to look things up come first, then the edits, and then what it all costs.
import json { Json }
import ./hiring { Bill, hire, running_time }
import ./score { Cue, Double, Doubling, Instrument, Session }
import ./terms { Money, Terms }

part plan_cartage

pub type Plan {
  pub title: Text,
  pub terms: Terms,
  pub readonly instruments: List<Instrument>,
  pub readonly sessions: List<Session>,
  // A session records its cues in the order that they have here.
  pub readonly cues: List<Cue>,
}
  // Nothing is listed twice, so no cue is in two sessions and no player is paid twice. No cue is
  // lost in a session that has gone, or needs a player who can't be hired.
  // allow(slow-guard): a score has a few hundred cues at most.
  claim (every cue in @cues { @cues.count(other => other.id == cue.id) == 1 })
    and (every session in @sessions { @sessions.count(other => other.id == session.id) == 1 })
    and (every one in @instruments { @instruments.count(other => other.id == one.id) == 1 })
    and (every cue in @cues { has_session(@sessions, cue.session) })
    and (every cue in @cues { has_instruments(@instruments, cue) })
  // No cue has a double on a chair that it doesn't use, or one that its instrument doesn't list.
  // allow(slow-guard): a score has a few hundred cues at most.
  claim every cue in @cues { has_doubles(@instruments, cue) }
  // An instrument lists no double twice, so none is paid for twice.
  // allow(slow-guard): an instrument has a few doubles at most.
  claim every one in @instruments {
    every double in one.doubles { one.doubles.count(other => other.id == double.id) == 1 }
  }

pub Plan is Json

pub type Refusal =
  | no_such_cue
  | no_such_session
  | no_such_instrument
  | instrument_in_use
  | no_such_double
  | misnamed(Double)
  | double_in_use(Double)
  | unused_chair(double: Text, chair: Int)

fn has_session(sessions: [Session], id: Int?) -> Bool {
  id is none or sessions.any(session => session.id == id)
}

fn has_instruments(instruments: [Instrument], cue: Cue) -> Bool {
  cue.needs.all((id, _) => instruments.any(instrument => instrument.id == id))
}

fn has_doubles(instruments: [Instrument], cue: Cue) -> Bool {
  cue.doublings.all(it => {
    1 <= it.chair <= cue.need(it.instrument) and instruments.any(one => lists(one, it))
  })
}

fn lists(instrument: Instrument, doubling: Doubling) -> Bool {
  instrument.id == doubling.instrument and instrument.doubles.any(it => it.id == doubling.double)
}

// Says what's wrong with a cue that fails `has_doubles`.
fn refusal_of_doubles(instruments: [Instrument], cue: Cue) -> Refusal {
  for one in instruments {
    for double in one.doubles {
      chair =
        cue.chairs_on(one.id, double.id).first_where(it => it > cue.need(one.id)) else continue
      return :unused_chair(one.heading(double), chair)
    }
  }

  :no_such_double
}

pub fn Plan.new(title: Str, terms: Terms = Terms {}) -> Plan {
  Plan { title, terms, instruments: [], sessions: [], cues: [] }
}

// A plan for the next film, at the same studio.
pub fn Plan.without_score(self, title: Str) -> Plan {
  Plan { ..self, title, sessions: [], cues: [] }
}

// All but the cues are the same in both.
pub spec fn Plan.has_setting_of(self, other: Plan) -> Bool {
  identical((@title, @terms), (other.title, other.terms))
    and identical(@instruments, other.instruments)
    and identical(@sessions, other.sessions)
}

// The other cues, in their order.
pub spec fn all_but(cues: [Cue], id: Int) -> [Cue] { cues.filter(cue => cue.id != id) }

pub fn Plan.cue(self, id: Int) -> read Cue? {
  claim every cue in @cues { (cue.id == id) == (result == cue) }
  claim if result is some(found) { @cues.has(found) }

  @cues.first_where(cue => cue.id == id)
}

pub fn Plan.session(self, id: Int?) -> read Session? {
  claim every session in @sessions { (session.id == id) == (result == session) }
  claim if result is some(found) { @sessions.has(found) }

  @sessions.first_where(session => session.id == id)
}

// A session's cues in running order, or for none, the cues that haven't been placed.
pub fn Plan.cues_in(self, session: Int?) -> List<Cue> {
  claim identical(result, @cues.filter(cue => cue.session == session))

  @cues.filter(cue => cue.session == session)
}

pub fn Plan.sessions_by_date(self) -> List<Session> {
  claim is_permutation(result, @sessions)

  @sessions.sorted_by(session => (session.date.day_number(), session.start))
}

pub fn Plan.instruments_in_score_order(self) -> List<Instrument> {
  claim is_permutation(result, @instruments)

  @instruments.sorted_by(instrument => Int(instrument.family))
}

pub fn Plan.instruments_in_use(self) -> List<Instrument> {
  @instruments.filter(instrument => @cues.any(cue => cue.need(instrument.id) > 0))
}

// An id that no cue, session or instrument has.
pub fn Plan.unused_id(self) -> Int {
  claim every cue in @cues { cue.id != result }
  claim every session in @sessions { session.id != result }
  claim every instrument in @instruments { instrument.id != result }

  ids = @cues.map(it => it.id) + @sessions.map(it => it.id) + @instruments.map(it => it.id)
  (ids.max() else 0) + 1
}

pub spec fn Plan.can_hold(self, cue: Cue) -> Bool {
  (cue.session is none or any session in @sessions { session.id == cue.session })
    and (every id, _ in cue.needs {
      any instrument in @instruments { instrument.id == id }
    })
    and every it in cue.doublings {
      1 <= it.chair <= cue.need(it.instrument) and any instrument in @instruments {
        instrument.id == it.instrument
          and any double in instrument.doubles { double.id == it.double }
      }
    }
}

// Replaces the cue that has this one's id, or else adds it at the end.
pub fn Plan.save_cue(edit self, cue: Cue) {
  claim if fails { identical(self, old self) } else { @cues.has(cue) }
  claim succeeds == @can_hold(cue)

  // Nothing else is changed or added, and every cue keeps its place.
  claim @has_setting_of(old self)
  claim identical(all_but(@cues, cue.id), all_but(old @cues, cue.id))
  claim if succeeds {
    @cues.size == (old @cues).size + if (old @cues).any(it => it.id == cue.id) { 0 } else { 1 }
      and every at, was in old @cues {
        identical(@cues[at], if was.id == cue.id { cue } else { was })
      }
  }

  if not has_session(@sessions, cue.session) { fail Refusal.no_such_session }
  if not has_instruments(@instruments, cue) { fail Refusal.no_such_instrument }
  if not has_doubles(@instruments, cue) { fail refusal_of_doubles(@instruments, cue) }
  match @cues.find_where(other => other.id == cue.id) {
    some(at) => @cues[at] = cue
    none => @cues.push(cue)
  }
}

pub fn Plan.remove_cue(edit self, id: Int) {
  claim identical(@cues, all_but(old @cues, id)) and @has_setting_of(old self)

  @cues.retain(cue => cue.id != id)
}

proof fn removal_keeps_the_rest(cues: [Cue], at: Int, id: Int) {
  require 0 <= at < cues.size and cues[at].id == id
  claim identical(all_but(cues[..at] + cues[at + 1..], id), all_but(cues, id))
}

// Puts a cue in a session, just before another cue or else last.
pub fn Plan.place(edit self, id: Int, session: Int?, before: Int? = none) {
  // The other cues are as they were, and in the same order.
  claim identical(all_but(@cues, id), all_but(old @cues, id))
  claim if succeeds {
    every cue in old @cues { cue.id != id or @cues.has(Cue { ..cue, session }) }
  }

  claim @has_setting_of(old self)
  claim if fails { identical(self, old self) }
  claim succeeds == ((old @cues).any(cue => cue.id == id) and has_session(@sessions, session))
  claim if succeeds {
    any at, cue in @cues {
      cue.id == id
        and if before != id and (old @cues).any(next => next.id == before) {
          at + 1 < @cues.size and @cues[at + 1].id == before
        } else {
          at + 1 == @cues.size
        }
    }
  }

  if not has_session(@sessions, session) { fail Refusal.no_such_session }
  from = @cues.find_where(cue => cue.id == id) else fail Refusal.no_such_cue
  moved = Cue { ..@cues.remove(from), session }
  proof removal_keeps_the_rest(old @cues, from, id)
  to = @cues.find_where(cue => cue.id == before) else @cues.size
  @cues.insert(to, moved)
  proof removal_keeps_the_rest(@cues, to, id)
}

pub fn Plan.save_session(edit self, session: Session) {
  claim @sessions.has(session)
  claim every other in old @sessions { other.id == session.id or @sessions.has(other) }
  claim every other in @sessions { other == session or (old @sessions).has(other) }
  claim identical(self, Plan { ..old self, sessions: @sessions })

  match @sessions.find_where(other => other.id == session.id) {
    some(at) => @sessions[at] = session
    none => @sessions.push(session)
  }
}

// Its cues are kept, and wait to be placed again.
pub fn Plan.remove_session(edit self, id: Int) {
  claim @cues.map(cue => cue.id) == (old @cues).map(cue => cue.id)
  claim every at, was in old @cues {
    @cues[at] == Cue { ..was, session: if was.session == id { none } else { was.session } }
  }

  claim identical(@sessions, (old @sessions).filter(session => session.id != id))
  claim identical(self, Plan { ..old self, sessions: @sessions, cues: @cues })

  @cues = @cues.map(cue => if cue.session == id { Cue { ..cue, session: none } } else { cue })
  @sessions.retain(session => session.id != id)
}

// How many cues give this double to a chair.
pub fn Plan.uses_of(self, instrument: Int, double: Int) -> Int {
  @cues.count(cue => cue.doublings.any(it => it.is_of(instrument, double)))
}

pub fn Plan.save_instrument(edit self, instrument: Instrument) {
  // It's refused just if its doubles can't be told apart, or it has lost one that a cue uses.
  claim succeeds
    == ((every double in instrument.doubles { double.stands_out(instrument.doubles) })
      and every cue in old @cues {
        every it in cue.doublings {
          it.instrument != instrument.id
            or any double in instrument.doubles { double.id == it.double }
        }
      })

  claim if fails { identical(self, old self) } else { @instruments.has(instrument) }
  claim every other in old @instruments { other.id == instrument.id or @instruments.has(other) }
  claim every other in @instruments { other == instrument or (old @instruments).has(other) }
  claim identical(self, Plan { ..old self, instruments: @instruments })

  if instrument.doubles.first_where(it => not it.stands_out(instrument.doubles)) is some(double) {
    fail Refusal.misnamed(double)
  }

  match @instruments.find_where(other => other.id == instrument.id) {
    some(at) => {
      lost = @instruments[at].doubles.first_where(double => {
        not instrument.doubles.any(it => it.id == double.id)
          and @uses_of(instrument.id, double.id) > 0
      })

      if lost is some(double) { fail Refusal.double_in_use(double) }
      @instruments[at] = instrument
    }
    none => @instruments.push(instrument)
  }
}

pub fn Plan.remove_instrument(edit self, id: Int) {
  claim fails == any cue in old @cues { cue.needs.has(id) }
  claim identical(@instruments, (old @instruments).filter(one => fails or one.id != id))
  claim identical(self, Plan { ..old self, instruments: @instruments })

  if @cues.any(cue => cue.needs.has(id)) { fail Refusal.instrument_in_use }
  @instruments.retain(instrument => instrument.id != id)
}

// Whether one session comes before another on the same date, given their positions. Of two that
// start together, the one that's listed first comes first, as it does on the board.
spec fn Plan.is_earlier(self, at: Int, than: Int) -> Bool {
  (one, other) = (@sessions[at], @sessions[than])
  one.date == other.date and (one.start < other.start or (one.start == other.start and at < than))
}

// The cues of the sessions that come before this one on its date.
pub fn Plan.cues_earlier_than(self, session: Int) -> List<Cue> {
  claim every cue in result { @cues.has(cue) }
  claim every place, own in @sessions {
    own.id != session or every cue in @cues {
      result.has(cue)
        == any at, other in @sessions { cue.session == other.id and @is_earlier(at, place) }
    }
  }

  place = @sessions.find_where(it => it.id == session) else return []
  own = @sessions[place]
  var earlier = List<Int?>()
  for at, other in @sessions {
    invariant every id: Int? {
      earlier.has(id) == any done in 0..at { id == @sessions[done].id and @is_earlier(done, place) }
    }

    if other.date == own.date and (other.start, at) < (own.start, place) { earlier.push(other.id) }
  }

  @cues.filter(cue => earlier.has(cue.session))
}

pub fn Plan.bill(self, session: Int) -> Bill {
  // For each instrument, the session hires enough for every cue in it, and no more than one needs.
  claim is_permutation(result.sections.map(section => section.instrument), @instruments)
  claim every section in result.sections {
    every cue in @cues {
      cue.session != session or cue.need(section.instrument.id) <= section.bookings.size
    }
  }

  claim every section in result.sections {
    section.bookings.is_empty() or any cue in @cues {
      cue.session == session and cue.need(section.instrument.id) == section.bookings.size
    }
  }

  // Each player gets at least the minimum booking, at this plan's rate for their instrument.
  claim every section in result.sections {
    every booking in section.bookings {
      booking.fee.units * 60 >= section.instrument.rate.units * @terms.minimum_booking
    }
  }

  // Every time and fee comes from this plan's terms, and this session's cues in their order.
  claim every section in result.sections {
    section
      == hire(@terms, @cues_in(session), section.instrument, earlier: @cues_earlier_than(session))
  }

  claim result.running_time == running_time(@terms, @cues_in(session))
  claim result.room_fee == @terms.room_fee(result.running_time)

  Bill(
    @terms,
    @instruments_in_score_order(),
    @cues_in(session),
    earlier: @cues_earlier_than(session),
  )
}

pub fn Plan.cost_of(self, session: Int) -> Money {
  spec bill = @bill(session)
  claim result.units
    == bill.room_fee.units
      + bill.sections.sum(section => section.bookings.sum(booking => booking.total().units))

  @bill(session).total
}

pub fn Plan.total(self) -> Money {
  claim result.units == @sessions.sum(session => @cost_of(session.id).units)

  @sessions.sum(session => @cost_of(session.id))
}

pub fn Plan.idle(self) -> Int { @sessions.sum(session => @bill(session.id).idle()) }
