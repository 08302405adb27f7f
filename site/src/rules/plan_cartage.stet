// The proofs that each chair gets its cartage exactly once on each date. None of this runs.
part of plan

// Whether the session at this position hires a chair.
spec fn Plan.hires(self, at: Int, instrument: Int, chair: Int) -> Bool {
  any cue in @cues {
    cue.session == @sessions[at].id and cue.need(instrument) >= chair
  }
}

spec fn Plan.is_first_to_hire(self, at: Int, instrument: Int, chair: Int) -> Bool {
  @hires(at, instrument, chair) and every other in 0..@sessions.size {
    not (@is_earlier(other, at) and @hires(other, instrument, chair))
  }
}

// A chair gets its cartage from the session that's first to hire it on a date, and from no other.
pub proof fn cartage_is_paid_by_the_first_to_hire(plan: Plan, at: Size) {
  require at < plan.sessions.size
  claim every section in plan.bill(plan.sessions[at].id).sections {
    every seat, booking in section.bookings {
      booking.extras.cartage
        == if plan.is_first_to_hire(at, section.instrument.id, seat + 1) {
          section.instrument.cartage
        } else {
          0.00
        }
    }
  }

  id = plan.sessions[at].id
  earlier = plan.cues_earlier_than(id)

  // The session hires each chair that it books,
  prove every section in plan.bill(id).sections {
    every seat in 0..section.bookings.size { plan.hires(at, section.instrument.id, seat + 1) }
  }

  // and pays cartage to those above the ones that the earlier cues need,
  prove every section in plan.bill(id).sections {
    section.bookings
      == hire(plan.terms, plan.cues_in(id), section.instrument, earlier: earlier).bookings
  }

  prove every section in plan.bill(id).sections {
    every seat, booking in section.bookings {
      booking.extras.cartage
        == if seat < hiring.hired(earlier, section.instrument.id) {
          0.00
        } else {
          section.instrument.cartage
        }
    }
  }

  // which are just those that no earlier session hires.
  prove every instrument: Int {
    every chair: Int {
      chair < 1
        or (hiring.hired(earlier, instrument) < chair) == every other in 0..plan.sessions.size {
          not (plan.is_earlier(other, at) and plan.hires(other, instrument, chair))
        }
    }
  }
}

// If any session hires a chair, exactly one on that date is the first to. So nobody goes without
// their cartage, or gets it twice.
pub proof fn one_session_is_first_to_hire(plan: Plan, at: Size, instrument: Int, chair: Int) {
  require at < plan.sessions.size and plan.hires(at, instrument, chair)
  claim any first, one in plan.sessions {
    one.date == plan.sessions[at].date and every place, other in plan.sessions {
      other.date != one.date or plan.is_first_to_hire(place, instrument, chair) == (place == first)
    }
  }

  some_session_is_first(plan, at, instrument, chair, plan.sessions.size)
}

// This goes by induction on how many of the sessions are looked at.
proof fn some_session_is_first(plan: Plan, at: Size, instrument: Int, chair: Int, count: Int) {
  require at < plan.sessions.size and plan.hires(at, instrument, chair)
  require 0 <= count <= plan.sessions.size
  claim any first, one in plan.sessions {
    one.date == plan.sessions[at].date
      and plan.hires(first, instrument, chair)
      and every other in 0..count {
        not (plan.is_earlier(other, first) and plan.hires(other, instrument, chair))
      }
  }

  if count > 0 {
    some_session_is_first(plan, at, instrument, chair, count - 1)
  }
}
