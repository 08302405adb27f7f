// A plan's running orders in a form that's quick to try changes on. Cues and sessions are known by
// their positions in the plan's lists.
import time { Date }
import ./plan { Plan }
import ./pricer { Price, Pricer }
import ./proposal { Proposal, RunningOrder, propose }
import ./score { Cue, Session }

// Tidying a session stops after this many rounds, which is seldom reached.
const max_rounds = 6

// Why a cue can't be suggested for a session.
pub type Obstacle = passed | pinned | leaves_passed | leaves_locked | locked | no_parts | no_room

// A running order for a session, and what it would cost apart from cartage.
pub data Lineup { session: Size, order: List<Size>, price: Price }

// New lineups for one or two sessions, and how much more the whole plan would cost with them.
pub data Change { lineups: List<Lineup>, price_rise: Price }

pub type Layout {
  pub readonly plan: Plan,
  pub readonly today: Date,
  pub readonly lineups: List<Lineup>,
  pricer: Pricer,
}

pub fn Layout.new(plan: Plan, today: Date) -> Layout {
  var layout = Layout { plan, today, lineups: [], pricer: Pricer(plan) }
  for at, session in plan.sessions {
    var order = List<Size>()
    for position, cue in plan.cues {
      if cue.session == session.id { order.push(position) }
    }

    layout.lineups.push(layout.lineup(at, order))
  }

  layout
}

pub fn Layout.lineup(self, session: Size, take order: List<Size>) -> Lineup {
  Lineup { session, price: @pricer.price(order), order }
}

pub fn Layout.effort(self, lineup: Lineup) -> Int { @pricer.effort(lineup.order.size) }

pub fn Layout.change(self, take lineups: List<Lineup>) -> Change {
  var price_rise = Price {
    cents: @cartage(lineups) - @cartage(lineups.map(new => @lineups[new.session])),
  }

  for new in lineups {
    price_rise = price_rise.plus(new.price.minus(@lineups[new.session].price))
  }

  Change { lineups, price_rise }
}

// The cartage on these lineups' dates, in cents, if they took the place of their sessions' own.
pub fn Layout.cartage(self, lineups: [Lineup]) -> Int {
  if not @pricer.has_cartage() { return 0 }
  var cents = 0
  for at, new in lineups {
    if lineups[..at].any(done => @share_date(done, new)) { continue }
    var cues = List<Size>()
    for held in @lineups {
      if not @share_date(held, new) { continue }
      cues.extend((lineups.first_where(it => it.session == held.session) else held).order)
    }

    cents += @pricer.cartage(cues)
  }

  cents
}

fn Layout.share_date(self, one: Lineup, other: Lineup) -> Bool {
  @plan.sessions[one.session].date == @plan.sessions[other.session].date
}

pub fn Layout.apply(edit self, change: Change) {
  for new in change.lineups { @lineups[new.session] = new }
}

pub fn Layout.home_of(self, cue: Size) -> Size? { @lineups.find_where(it => it.order.has(cue)) }

pub fn Layout.minutes_over(self, session: Size, order: [Size]) -> Int {
  @plan.sessions[session].minutes_over(@pricer.running_time(order))
}

// A session that already runs over may still change, so long as it gets no longer.
pub fn Layout.fits(self, session: Size, order: [Size]) -> Bool {
  @minutes_over(session, order) <= @minutes_over(session, @lineups[session].order)
}

// What rules a session out for a cue, however much room it has.
pub fn barrier_to(plan: Plan, today: Date, cue: Cue, session: Session) -> Obstacle? {
  if session.has_passed(today) { return :passed }
  if cue.is_pinned { return :pinned }
  if plan.session(cue.session) is some(home) {
    if home.has_passed(today) { return :leaves_passed }
    if home.is_locked { return :leaves_locked }
  }

  if session.is_locked { return :locked }
  if not cue.is_ready_for(session) { return :no_parts }
  none
}

pub fn Layout.barrier(self, cue: Size, session: Size) -> Obstacle? {
  barrier_to(@plan, @today, @plan.cues[cue], @plan.sessions[session])
}

pub fn Layout.obstacle(self, cue: Size, session: Size) -> Obstacle? {
  if @barrier(cue, session) is some(barrier) { return barrier }
  if @fits(session, @lineups[session].order + [cue]) { none } else { :no_room }
}

pub fn Layout.without(self, session: Size, cue: Size) -> List<Size> {
  @lineups[session].order.filter(other => other != cue)
}

// Puts a cue wherever in the order it costs least, and in a tie, as late as it can.
fn Layout.best_insertion(self, session: Size, order: [Size], cue: Size) -> Lineup {
  var best = @lineup(session, order + [cue])
  for at in reverse 0..order.size {
    tried = @lineup(session, order[..at] + [cue] + order[at..])
    if tried.price < best.price { best = tried }
  }

  best
}

// Moves a cue to its best place in another session.
pub fn Layout.move(self, cue: Size, to: Size) -> Change? {
  from = @home_of(cue)
  if from == to or @obstacle(cue, to) is not none { return none }
  var lineups: List<Lineup> = [@best_insertion(to, @lineups[to].order, cue)]
  if from is some(home) { lineups.push(@lineup(home, @without(home, cue))) }
  @change(lineups)
}

// The cheapest way to get a cue into another session by sending one of that session's cues back.
pub fn Layout.best_swap(self, cue: Size, to: Size) -> Change? {
  from = try @home_of(cue)
  if from == to or @barrier(cue, to) is not none { return none }
  cheapest(@lineups[to].order.filter_map(other => @swap(cue, from, other, to)))
}

fn Layout.swap(self, cue: Size, from: Size, other: Size, to: Size) -> Change? {
  (staying, hosts) = (@without(from, cue), @without(to, other))
  if @barrier(other, from) is not none { return none }
  if not (@fits(from, staying + [other]) and @fits(to, hosts + [cue])) { return none }
  @change([@best_insertion(to, hosts, cue), @best_insertion(from, staying, other)])
}

pub fn cheapest(changes: [Change]) -> Change? { changes.min_by(change => change.price_rise) }

// Reorders a session, by moving one cue at a time for as long as that helps.
pub fn Layout.tidy(self, session: Size) -> Change? {
  if @plan.sessions[session].is_closed(@today) { return none }
  var best = @lineups[session]
  for _ in 0..max_rounds {
    before = copy best.price
    for cue in @lineups[session].order {
      tried = @best_insertion(session, best.order.filter(other => other != cue), cue)
      if tried.price < best.price { best = tried }
    }

    if best.price == before { break }
  }

  if best.price < @lineups[session].price { @change([best]) } else { none }
}

pub fn Layout.proposal(self, lineups: [Lineup]) -> Proposal? {
  orders = lineups.map(it => RunningOrder {
    session: @plan.sessions[it.session].id,
    cues: it.order.map(cue => @plan.cues[cue].id),
  })

  propose(@plan, @today, orders)
}
