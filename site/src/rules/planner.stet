// Rearranges a whole score at once. Single suggestions can't see that two brass cues should leave a
// session together, since neither saves anything alone. So this anneals: it tries random moves and
// swaps, and at first accepts some that cost more. It finds a good plan, but maybe not the best.
import random
import time { Date }
import ./advice { advise }
import ./layout { Change, Layout, Lineup }
import ./plan { Plan }
import ./proposal { Proposal, RunningOrder, propose }

// There's a search for each of these. It starts by often accepting a step that hires about this
// many more players, so the cool searches stay near her plan and the hot ones roam.
const starting_heats = [0.5, 1.0, 2.0, 4.0]
const final_heat = 0.01

// Each cue that changes session is a chore, so it has to save this share of one player's fee.
// Otherwise a search would as soon turn the chamber session into the orchestra's, and vice versa.
const chore_share = 0.2

// A score of up to this many cues is searched again and again, until nothing more is found.
const small_score = 50

// Very long sessions would hold the page up. So a step that takes several times this `effort` to
// price counts as several steps, and a session that takes too much is left for a suggestion to
// tidy.
const effort_in_a_step = 900
const most_effort_to_tidy = 1700

// Less is better. Getting every cue recorded comes before money, and money before idle time.
data Standing { trouble: Int = 0, cents: Int = 0, idle: Int = 0 }
Standing is Ordered

// Returns none if it finds nothing better. The same plan and day always get the same answer.
pub fn best_plan(plan: Plan, today: Date, steps: Int = 25_000) -> Proposal? {
  // It never comes back with nothing while there's a suggestion to take.
  claim if result is none {
    every one in advise(plan, today) { one.remedy is none }
  }

  claim (result is none) == (improvement(plan, today, steps) is none)
  claim if result is some(found) { found.before == plan and found.today == today }
  claim if result is some(found) and plan.cues.size <= small_score {
    improvement(found.after, today, steps) is none
  }

  var latest = try improvement(plan, today, steps)
  loop {
    found =
      propose(plan, today, running_orders(latest.after)) else panic("each step kept the rules")
    if plan.cues.size > small_score { return found }
    latest = improvement(found.after, today, steps) else return found
  }
}

// On a small score, once she has taken the better plan, a second press finds nothing.
pub proof fn one_press_is_enough(plan: Plan, today: Date, steps: Int) {
  require plan.cues.size <= small_score
  claim if best_plan(plan, today, steps: steps) returns some(found) {
    best_plan(found.after, today, steps: steps) is none
  }
}

fn running_orders(plan: Plan) -> List<RunningOrder> {
  plan.sessions.map(session => RunningOrder {
    session: session.id,
    cues: plan.cues_in(session.id).map(cue => cue.id),
  })
}

// The search can miss a saving that's small beside the fees, and that a suggestion still finds.
fn improvement(plan: Plan, today: Date, steps: Int) -> Proposal? {
  if search(plan, today, steps) is some(found) { return found }
  (try advise(plan, today).first_where(one => one.remedy is not none)).remedy
}

fn search(plan: Plan, today: Date, steps: Int) -> Proposal? {
  if plan.cues.is_empty() or plan.sessions.is_empty() { return none }
  start = Layout(plan, today)
  chore = (chore_share * typical_fee(plan)).to_int() else panic("a fee is a modest number")
  var best = copy start
  for heat in starting_heats {
    var found = anneal(start, steps, heat, chore)
    if plan.cues.size <= small_score { tidy(edit found) }
    if standing(found, found.lineups, chore) < standing(best, best.lineups, chore) { best = found }
  }

  // On a large score, there's only time to tidy the best.
  if plan.cues.size > small_score { tidy(edit best) }
  if best.lineups == start.lineups { none } else { best.proposal(best.lineups) }
}

fn tidy(edit layout: Layout) {
  for session in 0..layout.lineups.size {
    if layout.effort(layout.lineups[session]) > most_effort_to_tidy { continue }
    if layout.tidy(session) is some(change) { layout.apply(change) }
  }
}

// In cents.
fn typical_fee(plan: Plan) -> F64 {
  instruments = plan.instruments_in_use()
  fees = instruments.sum(one => match one.agreed_fee {
    some(agreed) => plan.terms.agreed_pay(one.rate, agreed, 60).0.units
    none => plan.terms.fee(one.rate, 60).units
  })

  F64(fees) / F64(max(1, instruments.size))
}

// Each minute that a session runs over is trouble, and each cue that has its parts takes some away.
fn standing(layout: Layout, lineups: [Lineup], chore: Int) -> Standing {
  var total = Standing { cents: layout.cartage(lineups) }
  for lineup in lineups {
    session = layout.plan.sessions[lineup.session]
    ready = lineup.order.count(cue => layout.plan.cues[cue].is_ready_for(session))
    moved = lineup.order.count(cue => layout.plan.cues[cue].session != session.id)
    total.trouble += layout.overrun(lineup.session, lineup.order) - ready
    total.cents += lineup.price.cents + moved * chore
    total.idle += lineup.price.idle
  }

  total
}

// Returns the best layout that it passes through.
fn anneal(start: Layout, steps: Int, first_heat: F64, chore: Int) -> Layout {
  var layout = copy start
  var best = copy start.lineups, best_standing = standing(start, start.lineups, chore)
  var dice = random.new(1)
  fee = typical_fee(start.plan)
  var steps_taken = 0
  while steps_taken < steps {
    progress = F64(steps_taken) / F64(steps)
    tried = random_change(layout, edit dice)
    effort = tried?.lineups.sum(lineup => layout.effort(lineup)) else 0
    steps_taken += max(1, effort / effort_in_a_step)
    change = tried else continue
    heat = first_heat * (final_heat / first_heat).pow(progress)
    allowance = -fee * heat * (1.0 - dice.float()).ln()
    if not is_accepted(layout, change, chore, allowance) { continue }

    layout.apply(change)
    now = standing(layout, layout.lineups, chore)
    if now < best_standing { (best, best_standing) = (layout.lineups, now) }
  }

  layout.apply(layout.change(best))
  layout
}

// `allowance` is how many more cents the change may cost, if it's neither more nor less trouble.
fn is_accepted(layout: Layout, change: Change, chore: Int, allowance: F64) -> Bool {
  before = standing(layout, change.lineups.map(new => layout.lineups[new.session]), chore)
  after = standing(layout, change.lineups, chore)
  if after.trouble != before.trouble { return after.trouble < before.trouble }
  F64(after.cents - before.cents) <= allowance
}

// Puts some cue at some place. Half the time, the cue that was there goes back in exchange.
fn random_change(layout: Layout, edit dice: random.Rng) -> Change? {
  (cue, to) = (dice.below(layout.plan.cues.size), dice.below(layout.lineups.size))
  home = layout.home_of(cue)
  if not may_go(layout, cue, to) { return none }
  var hosts = layout.without(to, cue)
  at = dice.below(hosts.size + 1)
  hosts.insert(at, cue)
  var orders: List<(Size, List<Size>)> = []
  if home is some(from) and from != to {
    var staying = layout.without(from, cue)
    if at + 1 < hosts.size and dice.below(2) == 0 and may_go(layout, hosts[at + 1], from) {
      staying.insert(dice.below(staying.size + 1), hosts.remove(at + 1))
    }

    orders.push((from, staying))
  }

  orders.push((to, hosts))
  if not orders.all(((session, order)) => layout.fits(session, order)) { return none }
  layout.change(orders.map(((session, order)) => layout.lineup(session, order)))
}

// Any cue may change places within its own session, unless that's closed.
fn may_go(layout: Layout, cue: Size, session: Size) -> Bool {
  if layout.home_of(cue) == session {
    return not layout.plan.sessions[session].is_closed(layout.today)
  }

  layout.barrier(cue, session) is none
}
