// What each session would mean for one cue, for choosing among them by hand.
import ./layout { Layout, Obstacle }
import ./plan { Plan, Refusal }
import ./proposal { Proposal }
import ./score { Cue }

pub type Prospect = home | open(Proposal) | blocked(Obstacle)

// The cue may be new or changed. It's priced as it is now, against the session that it was in.
pub fn prospect(plan: Plan, cue: Cue, session: Int) -> Prospect {
  layout = Layout(with_cue_unmoved(plan, cue))
  at = layout.plan.cues.find_where(it => it.id == cue.id) else panic("the cue was just saved")
  to = plan.sessions.find_where(it => it.id == session) else fail Refusal.no_such_session
  if layout.home_of(at) == to { return :home }
  if layout.obstacle(at, to) is some(obstacle) { return :blocked(obstacle) }
  move = layout.move(at, to) else panic("nothing stands in the way")
  :open(layout.proposal(move.lineups) else panic("the move keeps the rules"))
}

// A pin holds a cue against suggestions, but not against her own choice.
fn with_cue_unmoved(plan: Plan, cue: Cue) -> Plan {
  var changed = plan
  changed.save_cue(Cue { ..cue, session: plan.cue(cue.id)?.session, is_pinned: false })
  changed
}

// Saves a cue. If it has changed session, it takes the place that its prospect was priced at, or
// the last place if that was blocked.
pub fn save_in_best_place(edit plan: Plan, cue: Cue) {
  var changed = with_cue_unmoved(plan, cue)
  if cue.session is some(target) {
    match prospect(plan, cue, target) {
      :home => {}
      :open(proposal) => changed = proposal.after
      :blocked(_) => changed.place(cue.id, target)
    }
  }

  changed.save_cue(cue)
  plan = changed
}
