// A change that the page suggests. Every suggestion is a Proposal, and only `propose` can make one,
// so the searches that come up with them don't have to be trusted.
import time { Date }
import ./hiring { running_time }
import ./plan { Plan }
import ./score { Cue, Session }
import ./terms { Money }

// The ids of the cues that a session would record, in order.
pub data RunningOrder { session: Int, cues: List<Int> }

pub type Proposal {
  pub readonly before: Plan,
  pub readonly after: Plan,
  // This is negative if the change costs more.
  pub readonly saving: Money,
  // The day on which it was made.
  pub readonly today: Date,
}
  // No cue is suggested for a session before its written parts are ready.
  claim every cue in @after.cues {
    @before.cues.has(cue) or any session in @after.sessions {
      cue.session == session.id and cue.parts_ready is some(day) and day <= session.date
    }
  }
  // No cue is lost, added or altered, and one that's pinned stays in its session.
  claim @after.cues.size == @before.cues.size and every cue in @before.cues {
    any moved in @after.cues {
      moved == Cue { ..cue, session: moved.session }
        and (moved.session == cue.session or not cue.is_pinned)
    }
  }
  // A locked session is left alone, and no session is made to run over, or further over.
  claim every session in @before.sessions {
    if session.is_locked { @after.cues_in(session.id) == @before.cues_in(session.id) }
  }
  claim every session in @before.sessions {
    time_in(@after, session) <= max(session.length, time_in(@before, session))
  }
  // A session whose day has passed keeps its cues, in their order.
  claim every session in @before.sessions {
    if session.date < @today { @after.cues_in(session.id) == @before.cues_in(session.id) }
  }
  // The saving is real, and doesn't come from changing anything but where the cues are.
  claim @saving.units == @before.total().units - @after.total().units
  claim @after.sessions == @before.sessions
    and @after.instruments == @before.instruments
    and @after.terms == @before.terms
    and @after.title == @before.title

fn time_in(plan: Plan, session: Session) -> Int {
  running_time(plan.terms, plan.cues_in(session.id))
}

// Returns none if these running orders would break a rule.
pub fn propose(plan: Plan, today: Date, orders: [RunningOrder]) -> Proposal? {
  claim if result is some(proposal) { proposal.before == plan and proposal.today == today }

  after = rearranged(plan, orders) catch _ { return none }
  is_sound = after.cues.size == plan.cues.size
    and after.cues.all(cue => plan.cues.has(cue) or is_in_time(cue, after.sessions))
    and plan.cues.all(cue => after.cues.any(moved => is_fair_move(cue, moved)))
    and plan.sessions.all(session => is_respected(session, today, plan, after))
  if not is_sound { return none }
  saving = plan.total() - after.total()
  Proposal { before: plan, after, saving, today }
}

fn rearranged(plan: Plan, orders: [RunningOrder]) -> Plan {
  claim if succeeds {
    result.sessions == plan.sessions
      and result.instruments == plan.instruments
      and result.terms == plan.terms
      and result.title == plan.title
  }

  var after = plan
  for order in orders {
    for id in order.cues { after.place(id, order.session) }
  }

  after
}

fn is_in_time(cue: Cue, sessions: [Session]) -> Bool {
  sessions.any(session => cue.session == session.id and cue.is_ready_for(session))
}

fn is_fair_move(cue: Cue, moved: Cue) -> Bool {
  moved.id == cue.id
    and moved == Cue { ..cue, session: moved.session }
    and (moved.session == cue.session or not cue.is_pinned)
}

fn is_respected(session: Session, today: Date, before: Plan, after: Plan) -> Bool {
  (not session.is_closed(today) or after.cues_in(session.id) == before.cues_in(session.id))
    and time_in(after, session) <= max(session.length, time_in(before, session))
}

pub data Move { cue: Cue, from: Session?, to: Session }

// The cues that change session, which is how a proposal is put into words.
pub fn Proposal.moves(self) -> List<Move> {
  claim every move in result { move.cue.parts_ready is some(day) and day <= move.to.date }

  // She's told of every cue that moves, and of no other, and where each comes from and goes.
  claim result.map(move => move.cue) == @after.cues.filter(cue => not @before.cues.has(cue))
  claim every move in result {
    @after.sessions.has(move.to) and move.cue.session == move.to.id
  }

  claim every move in result {
    every was in @before.cues { was.id != move.cue.id or was.session == move.from?.id }
  }

  var moves = List<Move>()
  for cue in @after.cues {
    if @before.cues.has(cue) { continue }
    to = @after.session(cue.session) else panic("a cue is only moved into a session")
    moves.push(Move { cue, from: @before.session(@before.cue(cue.id)?.session), to })
  }

  moves
}

pub fn Proposal.idle_saved(self) -> Int { @before.idle() - @after.idle() }

pub fn Proposal.minutes_over_after(self, session: Session) -> Int {
  claim result == max(0, @after.bill(session.id).running_time - session.length)

  session.minutes_over(time_in(@after, session))
}

// The sessions that run over now, by date.
pub fn Proposal.overruns(self) -> List<Session> {
  claim every session in @before.sessions {
    result.has(session) == (@before.bill(session.id).running_time > session.length)
  }

  // So none that would run over afterward goes unmentioned.
  claim every session in @after.sessions {
    result.has(session) or @minutes_over_after(session) == 0
  }

  @before.sessions_by_date().filter(session => time_in(@before, session) > session.length)
}

// A proposal may have been on offer since before midnight.
pub fn Proposal.changes_the_past(self, today: Date) -> Bool {
  claim if today <= @today { not result }

  @before.sessions.any(session => {
    session.has_passed(today) and @after.cues_in(session.id) != @before.cues_in(session.id)
  })
}

// A proposal is only good for the plan that it was made from, which another tab may have changed.
pub fn Proposal.apply(self, edit plan: Plan, today: Date) {
  claim plan == if old plan == @before and not @changes_the_past(today) { @after } else { old plan }
  claim identical(plan, old plan) or every session in @before.sessions {
    if session.date < today { plan.cues_in(session.id) == @before.cues_in(session.id) }
  }

  if plan == @before and not @changes_the_past(today) { plan = copy @after }
}
