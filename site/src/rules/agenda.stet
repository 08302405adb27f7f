// One session as it will run: its cues with their times, its bill, and what's wrong with it.
import ./hiring { Bill }
import ./plan { Plan }
import ./score { Cue, Session }
import ./terms { minutes_in_a_day }

// Times are in minutes from the start of the session.
pub data Slot { cue: Cue, start: Int, end: Int }

pub data Agenda { session: Session, cues: List<Cue>, slots: List<Slot>, bill: Bill }

pub fn Agenda.new(plan: Plan, session: Session) -> Agenda {
  // The running order and the bill are both this session's, so their times agree.
  claim result.session == session and result.cues == plan.cues_in(session.id)
  claim result.bill == plan.bill(session.id)
  claim result.slots.size == result.cues.size
  claim every at, slot in result.slots {
    slot.cue == result.cues[at]
      and slot.start == hiring.start_of(plan.terms, result.cues, at)
      and slot.end == hiring.end_of(plan.terms, result.cues, at)
  }

  cues = plan.cues_in(session.id)
  slots = List.filled_by(cues.size, at => Slot {
    cue: cues[at],
    start: hiring.start_of(plan.terms, cues, at),
    end: hiring.end_of(plan.terms, cues, at),
  })

  Agenda { session, cues, slots, bill: plan.bill(session.id) }
}

pub fn Agenda.minutes_over(self) -> Int { @session.minutes_over(@bill.running_time) }

// The room's time that's left after the last cue, or 0 if the session runs over.
pub fn Agenda.spare_minutes(self) -> Int { max(0, @session.length - @bill.running_time) }

// Another session that has the room at the same time.
pub fn clash(session: Session, sessions: [Session]) -> read Session? {
  sessions.first_where(other => {
    other.id != session.id
      and begins(other) < begins(session) + session.length
      and begins(session) < begins(other) + other.length
  })
}

fn begins(session: Session) -> Int {
  Int(session.date.day_number()) * minutes_in_a_day + session.start
}
