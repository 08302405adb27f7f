// Rearranges a whole score at once. Single suggestions can't see that two brass cues should leave a
// session together, since neither saves anything alone. So this anneals: it tries random moves and
// swaps, and at first accepts some that cost more. It finds a good plan, but maybe not the best.
import random
import ./layout { Change, Layout }
import ./plan { Plan }
import ./proposal { Proposal }

// At the start, a step that hires about this many more players is often accepted.
const starting_players = 4.0
const final_share_of_heat = 0.005

// Returns none if it finds nothing better. The same plan always gets the same answer.
pub fn best_plan(plan: Plan, steps: Int = 40_000) -> Proposal? {
  if plan.cues.is_empty() or plan.sessions.is_empty() { return none }
  start = Layout(plan)
  var best = anneal(start, steps)
  send_back_needless_moves(edit best, start)
  for session in 0..plan.sessions.size {
    if best.tidy(session) is some(change) { best.apply(change) }
  }

  if standing(best) < standing(start) { best.proposal(best.lineups) } else { none }
}

// Less is better. Getting every cue recorded comes before money, and money before idle time.
fn standing(layout: Layout) -> (Int, Int, Int) {
  lineups = layout.lineups
  (
    lineups.sum(it => trouble(layout, it.session, it.order)),
    lineups.sum(it => it.price.cents),
    lineups.sum(it => it.price.idle),
  )
}

// Each minute that a session runs over adds one, and each cue that has its parts takes one away.
fn trouble(layout: Layout, session: Size, order: [Size]) -> Int {
  ready = order.count(cue => layout.plan.cues[cue].is_ready_for(layout.plan.sessions[session]))
  layout.overrun(session, order) - ready
}

fn anneal(start: Layout, steps: Int) -> Layout {
  var layout = copy start, best = copy start.lineups, best_standing = standing(start)
  var dice = random.new(1)
  first_heat = starting_players * typical_fee(start.plan)
  for step in 0..steps {
    change = random_change(layout, edit dice) else continue
    heat = first_heat * final_share_of_heat.pow(F64(step) / F64(steps))
    if not is_accepted(layout, change, allowance: -heat * (1.0 - dice.float()).ln()) { continue }

    layout.apply(change)
    now = standing(layout)
    if now < best_standing { (best, best_standing) = (layout.lineups, now) }
  }

  layout.apply(layout.change(best))
  layout
}

// In cents.
fn typical_fee(plan: Plan) -> F64 {
  F64(plan.instruments.sum(one => plan.terms.fee(one.rate, 60).units))
    / F64(max(1, plan.instruments.size))
}

// `allowance` is how many more cents the change may cost, if it's neither more nor less trouble.
fn is_accepted(layout: Layout, change: Change, allowance: F64 = 0.0) -> Bool {
  more_trouble = change.lineups.sum(new => {
    trouble(layout, new.session, new.order)
      - trouble(layout, new.session, layout.lineups[new.session].order)
  })

  more_trouble < 0 or (more_trouble == 0 and F64(change.extra.cents) <= allowance)
}

// Puts some cue at some place. Half the time, the cue that was there goes back in exchange.
fn random_change(layout: Layout, edit dice: random.Rng) -> Change? {
  (cue, to) = (dice.below(layout.plan.cues.size), dice.below(layout.lineups.size))
  home = layout.home_of(cue)
  if not may_go(layout, cue, to) { return none }
  var hosts = layout.without(to, cue)
  at = dice.below(hosts.size + 1)
  hosts.insert(at, cue)
  var orders: List<(Size, List<Size>)> = []
  if home is some(from) and from != to {
    var staying = layout.without(from, cue)
    if at + 1 < hosts.size and dice.below(2) == 0 and may_go(layout, hosts[at + 1], from) {
      staying.insert(dice.below(staying.size + 1), hosts.remove(at + 1))
    }

    orders.push((from, staying))
  }

  orders.push((to, hosts))
  if not orders.all(((session, order)) => layout.fits(session, order)) { return none }
  layout.change(orders.map(((session, order)) => layout.lineup(session, order)))
}

// Any cue may change places within its own session, unless that's locked.
fn may_go(layout: Layout, cue: Size, session: Size) -> Bool {
  if layout.home_of(cue) == session { return not layout.plan.sessions[session].is_locked }
  layout.barrier(cue, session) is none
}

// Annealing shuffles cues that could as well have stayed, and each of those is a chore for someone.
fn send_back_needless_moves(edit layout: Layout, start: Layout) {
  for lineup in start.lineups {
    for cue in lineup.order {
      change = layout.move(cue, lineup.session) else continue
      if is_accepted(layout, change) { layout.apply(change) }
    }
  }
}
