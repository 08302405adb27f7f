// What each session would mean for one cue, for choosing among them by hand.
import time { Date }
import ./hiring { running_time }
import ./layout { Layout, Obstacle, barrier_to }
import ./plan { Plan, Refusal, all_but }
import ./score { Cue }
import ./terms { Money }

// `saving` is what saving the cue there takes off the plan's total, and is negative if that rises.
pub type Prospect = home(saving: Money) | open(saving: Money) | blocked(Obstacle)

// The cue may be new or changed, and its price covers those changes as well as the move.
pub fn prospect(plan: Plan, today: Date, cue: Cue, session: Int) -> Prospect {
  spec saved = with_cue(plan, today, Cue { ..cue, session })
  spec was_in = plan.cue(cue.id)?.session
  claim succeeds == plan.can_hold(Cue { ..cue, session })
  claim if succeeds and result is :home(saving) | :open(saving) {
    saving.units == plan.total().units - saved.total().units
  }

  // Another session has a price just if the cue could be suggested for it, were it not pinned.
  claim if succeeds { (result is :home(_)) == (was_in == session) }
  claim if succeeds and was_in != session {
    (result is :open(_))
      == (plan.session(session) is some(there)
        and cue.parts_ready is some(day)
        and day <= there.date
        and not (there.is_locked or there.date < today)
        and not (plan.session(was_in) is some(here) and (here.is_locked or here.date < today))
        and running_time(plan.terms, saved.cues_in(session)) <= there.length)
  }

  target = plan.session(session) else fail Refusal.no_such_session
  after = with_cue(plan, today, Cue { ..cue, session })
  before = unmoved(plan, cue)
  if before.session == session { return :home(plan.total() - after.total()) }
  if barrier_to(plan, today, before, target) is some(obstacle) { return :blocked(obstacle) }
  if running_time(plan.terms, after.cues_in(session)) > target.length { return :blocked(:no_room) }
  :open(plan.total() - after.total())
}

// The plan once a cue is saved. One that changes session takes its best place there.
pub fn with_cue(plan: Plan, today: Date, cue: Cue) -> Plan {
  claim succeeds == plan.can_hold(cue)
  claim if succeeds { result.cues.has(cue) and result.has_setting_of(plan) }

  // The other cues are as they were, and in the same order. So is this one, unless it has moved.
  claim if succeeds {
    identical(all_but(result.cues, cue.id), all_but(plan.cues, cue.id))
  }

  claim if succeeds {
    every at, was in plan.cues {
      if was.id == cue.id and was.session == cue.session { result.cues[at] == cue }
    }
  }

  var after = copy plan
  after.save_cue(cue)
  if cue.session is some(target) and plan.cue(cue.id)?.session != target {
    after.place(cue.id, target, before: next_in_best_order(plan, today, cue, target))
  }

  after
}

// The id of the cue that this one costs least in front of. With none it goes last, as it does in a
// session that's blocked.
fn next_in_best_order(plan: Plan, today: Date, cue: Cue, session: Int) -> Int? {
  var changed = plan
  changed.save_cue(unmoved(plan, cue)) catch _ { panic("the plan can hold the cue") }
  layout = Layout(changed, today)
  at = changed.cues.find_where(it => it.id == cue.id) else panic("the cue was just saved")
  to = changed.sessions.find_where(it => it.id == session) else panic("the plan has the session")
  order = (try layout.move(at, to)).lineups[0].order
  place = order.find(at) else panic("the cue was moved there")
  changed.cues[try order.get(place + 1)].id
}

// A pin holds a cue against suggestions, but not against her own choice.
fn unmoved(plan: Plan, cue: Cue) -> Cue {
  Cue { ..cue, session: plan.cue(cue.id)?.session, is_pinned: false }
}
