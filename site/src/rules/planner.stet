// Rearranges a whole score at once. Single suggestions can't see that two brass cues should leave a
// session together, since neither saves anything alone. So this anneals: it tries random moves and
// swaps, and at first accepts some that cost more. It finds a good plan, but maybe not the best.
import random
import time { Date }
import ./advice { advise }
import ./layout { Change, Layout, Lineup }
import ./plan { Plan }
import ./proposal { Proposal, RunningOrder, propose }

// A search makes an annealing run for each of these. A run starts by often accepting a step that
// hires about this many more players, so the cool runs stay near her plan and the hot ones roam.
const starting_heats = [0.5, 1.0, 2.0, 4.0]
const final_heat = 0.01

// Each cue that changes session is a chore, so it has to save this share of one player's fee.
// Otherwise a search would as soon turn the chamber session into the orchestra's, and vice versa.
const chore_share = 0.2

// A small score has up to this many cues, which leaves room above the example's forty.
const small_score = 50

// This is all that depends on the size of the score. A small one has every annealing run tidied
// before they're compared, and is searched again until nothing more is found. A large one only has
// time for its best run to be tidied, and for one search.
table Strategy | tidies_every_run: Bool | searches_again: Bool {
  thorough     | true                   | true
  quick        | false                  | false
}

fn strategy_for(plan: Plan) -> Strategy {
  if plan.cues.size <= small_score { :thorough } else { :quick }
}

// Very long sessions would hold the page up, in a score of any size, so two limits go by
// `Pricer.effort`. Both were tuned to keep a press within the ten seconds that test/large_score.py
// allows, where a cue's effort is 68. Changing either changes the plans that are offered.
//
// A step counts once for each time that this goes into the effort of the sessions that it prices.
// In that script, a step between two sessions counts once if they have 10 cues each, and 7 times if
// they have 50.
const effort_in_a_step = 900

// A session that takes more than this is left for a suggestion to tidy. That's 25 of the script's
// cues, or 100 in a score with the example's 17 plain instruments.
const most_effort_to_tidy = 1700

// The typical fee is for this much playing. Under the usual terms, any time up to the minimum
// booking gives the same fee, and an hour still gives one where there's no minimum.
const typical_minutes = 60

// Less is better. Getting every cue recorded comes before money, and money before idle time.
data Standing { trouble: Int = 0, cents: Int = 0, idle: Int = 0 }
Standing is Ordered

// This is what one press of the button offers, or none if it finds nothing better. The same plan
// and day always get the same answer.
pub fn better_plan(plan: Plan, today: Date, steps: Int = 25_000) -> Proposal? {
  // It never comes back with nothing while there's a suggestion to take.
  claim if result is none {
    every one in advise(plan, today) { one.remedy is none }
  }

  claim (result is none) == (search_or_suggest(plan, today, steps) is none)
  claim if result is some(found) { found.before == plan and found.today == today }
  claim if result is some(found) and plan.cues.size <= small_score {
    search_or_suggest(found.after, today, steps) is none
  }

  var latest = try search_or_suggest(plan, today, steps)
  loop {
    found =
      propose(plan, today, running_orders(latest.after)) else panic("each step kept the rules")
    if not strategy_for(plan).searches_again { return found }
    latest = search_or_suggest(found.after, today, steps) else return found
  }
}

// On a small score, once she has taken the better plan, a second press finds nothing.
pub proof fn one_press_is_enough(plan: Plan, today: Date, steps: Int) {
  require plan.cues.size <= small_score
  claim if better_plan(plan, today, steps: steps) returns some(found) {
    better_plan(found.after, today, steps: steps) is none
  }
}

fn running_orders(plan: Plan) -> List<RunningOrder> {
  plan.sessions.map(session => RunningOrder {
    session: session.id,
    cues: plan.cues_in(session.id).map(cue => cue.id),
  })
}

// The search can miss a saving that's small beside the fees, and that a suggestion still finds.
fn search_or_suggest(plan: Plan, today: Date, steps: Int) -> Proposal? {
  if search_once(plan, today, steps) is some(found) { return found }
  (try advise(plan, today).first_where(one => one.remedy is not none)).remedy
}

fn search_once(plan: Plan, today: Date, steps: Int) -> Proposal? {
  if plan.cues.is_empty() or plan.sessions.is_empty() { return none }
  start = Layout(plan, today)
  chore = (chore_share * typical_fee(plan)).to_int() else panic("a fee is a modest number")
  runs = starting_heats.map(heat => anneal(start, steps, heat, chore))
  best = if strategy_for(plan).tidies_every_run {
    best_of(start, runs.map(run => with_short_sessions_tidied(run)), chore)
  } else {
    with_short_sessions_tidied(best_of(start, runs, chore))
  }

  if best.lineups == start.lineups { none } else { best.proposal(best.lineups) }
}

// Her own layout wins a tie, and after that the earlier run does.
fn best_of(start: Layout, runs: [Layout], chore: Int) -> Layout {
  var best = copy start
  for run in runs {
    if standing(run, run.lineups, chore) < standing(best, best.lineups, chore) { best = run }
  }

  best
}

fn with_short_sessions_tidied(take layout: Layout) -> Layout {
  for session in 0..layout.lineups.size {
    if layout.effort(layout.lineups[session]) > most_effort_to_tidy { continue }
    if layout.tidy(session) is some(change) { layout.apply(change) }
  }

  layout
}

// In cents. The heats and the chore are shares of this, so that they suit any rates.
fn typical_fee(plan: Plan) -> F64 {
  instruments = plan.instruments_in_use()
  fees = instruments.sum(one => match one.agreed_fee {
    some(agreed) => plan.terms.agreed_pay(one.rate, agreed, typical_minutes).0.units
    none => plan.terms.fee(one.rate, typical_minutes).units
  })

  F64(fees) / F64(max(1, instruments.size))
}

// Each minute that a session runs over is trouble, and each cue that has its parts takes some away.
fn standing(layout: Layout, lineups: [Lineup], chore: Int) -> Standing {
  var total = Standing { cents: layout.cartage(lineups) }
  for lineup in lineups {
    session = layout.plan.sessions[lineup.session]
    ready = lineup.order.count(cue => layout.plan.cues[cue].is_ready_for(session))
    moved = lineup.order.count(cue => layout.plan.cues[cue].session != session.id)
    total.trouble += layout.minutes_over(lineup.session, lineup.order) - ready
    total.cents += lineup.price.cents + moved * chore
    total.idle += lineup.price.idle
  }

  total
}

// Returns the best layout that it passes through.
fn anneal(start: Layout, steps: Int, first_heat: F64, chore: Int) -> Layout {
  var layout = copy start
  var best = copy start.lineups, best_standing = standing(start, start.lineups, chore)
  var dice = random.new(1)
  fee = typical_fee(start.plan)
  var steps_taken = 0
  while steps_taken < steps {
    progress = F64(steps_taken) / F64(steps)
    tried = random_change(layout, edit dice)
    effort = tried?.lineups.sum(lineup => layout.effort(lineup)) else 0
    steps_taken += max(1, effort / effort_in_a_step)
    change = tried else continue
    heat = first_heat * (final_heat / first_heat).pow(progress)
    allowance = -fee * heat * (1.0 - dice.float()).ln()
    if not is_accepted(layout, change, chore, allowance) { continue }

    layout.apply(change)
    now = standing(layout, layout.lineups, chore)
    if now < best_standing { (best, best_standing) = (layout.lineups, now) }
  }

  layout.apply(layout.change(best))
  layout
}

// `allowance` is how many more cents the change may cost, if it's neither more nor less trouble.
fn is_accepted(layout: Layout, change: Change, chore: Int, allowance: F64) -> Bool {
  before = standing(layout, change.lineups.map(new => layout.lineups[new.session]), chore)
  after = standing(layout, change.lineups, chore)
  if after.trouble != before.trouble { return after.trouble < before.trouble }
  F64(after.cents - before.cents) <= allowance
}

// Puts some cue at some place. Half the time, the cue that was there goes back in exchange.
fn random_change(layout: Layout, edit dice: random.Rng) -> Change? {
  (cue, to) = (dice.below(layout.plan.cues.size), dice.below(layout.lineups.size))
  home = layout.home_of(cue)
  if not may_go(layout, cue, to) { return none }
  var hosts = layout.without(to, cue)
  at = dice.below(hosts.size + 1)
  hosts.insert(at, cue)
  var orders: List<(Size, List<Size>)> = []
  if home is some(from) and from != to {
    var staying = layout.without(from, cue)
    if at + 1 < hosts.size and dice.below(2) == 0 and may_go(layout, hosts[at + 1], from) {
      staying.insert(dice.below(staying.size + 1), hosts.remove(at + 1))
    }

    orders.push((from, staying))
  }

  orders.push((to, hosts))
  if not orders.all(((session, order)) => layout.fits(session, order)) { return none }
  layout.change(orders.map(((session, order)) => layout.lineup(session, order)))
}

// Any cue may change places within its own session, unless that's closed.
fn may_go(layout: Layout, cue: Size, session: Size) -> Bool {
  if layout.home_of(cue) == session {
    return not layout.plan.sessions[session].is_closed(layout.today)
  }

  layout.barrier(cue, session) is none
}
