// Looks over a plan for what's wrong or wasteful, and finds the best remedy for each.
import time { Date }
import ./agenda { Agenda }
import ./burden { Burden, burdens }
import ./layout { Change, Layout, Obstacle, cheapest }
import ./plan { Plan }
import ./proposal { Proposal }
import ./score { Cue, Session }

// There may be dozens of cues to place, and of small savings. Only this many of each are offered.
const most_of_a_kind = 3

// A cue that's doing no harm isn't worth moving for small change.
const least_cents_saved = 1000

pub type Concern =
  | burden(Burden, Session)
  | late_parts(Cue, Session)
  | overrun(Session, minutes: Int)
  | not_placed(Cue)
  | cheaper_elsewhere(Cue, Session)
  | untidy(Session)

// Why a cue isn't suggested for a session. With no obstacle, it would just save nothing there.
pub data Excuse { session: Session, obstacle: Obstacle? }

// There are excuses only if there's no remedy.
pub data Advice { concern: Concern, remedy: Proposal?, excuses: List<Excuse> = [] }

// The most pressing advice comes first.
pub fn advise(plan: Plan, today: Date) -> List<Advice> {
  layout = Layout(plan, today)
  agendas = plan.sessions.map(session => Agenda(plan, session))
  about_burdens = burden_advice(layout, agendas)
  about_parts = late_parts_advice(layout)
  about_burdens.filter(it => it.remedy is not none)
    + about_parts
    + overrun_advice(layout, agendas)
    + placing_advice(layout)
    + about_burdens.filter(it => it.remedy is none)
    + saving_advice(layout, (about_burdens + about_parts).filter_map(it => it.concern.cue()?.id))
    + order_advice(layout)
}

// Tells a concern from all the others, and stays the same while the plan changes around it.
pub fn Concern.key(self) -> Text {
  match self {
    :burden(burden, session) => "burden {burden.cue.id} {session.id}"
    :late_parts(cue, _) => "parts {cue.id}"
    :overrun(session, _) => "overrun {session.id}"
    :not_placed(cue) => "place {cue.id}"
    :cheaper_elsewhere(cue, session) => "saving {cue.id} {session.id}"
    :untidy(session) => "order {session.id}"
  }
}

pub fn Concern.cue(self) -> Cue? {
  match self {
    :burden(burden, _) => burden.cue
    :late_parts(cue, _) | :not_placed(cue) | :cheaper_elsewhere(cue, _) => cue
    :overrun(_, _) | :untidy(_) => none
  }
}

// A cue that's pinned or in a closed session stays where it is, whatever that costs.
fn burden_advice(layout: Layout, agendas: [Agenda]) -> List<Advice> {
  var found = List<(Burden, Session)>()
  for agenda in agendas {
    for burden in burdens(agenda) {
      if burden.cue.is_pinned or agenda.session.is_closed(layout.today) { continue }
      found.push((burden, agenda.session))
    }
  }

  found.sort_by(((burden, _)) => -burden.cost().units)
  found.map(((burden, session)) => {
    at = position_of(layout, burden.cue)
    about_cue(layout, :burden(burden, session), at, best_home(layout, at, must_save: true))
  })
}

fn late_parts_advice(layout: Layout) -> List<Advice> {
  var found = List<Advice>()
  for at, cue in layout.plan.cues {
    if layout.plan.session(cue.session) is some(session) and not cue.is_ready_for(session) {
      found.push(about_cue(layout, :late_parts(cue, session), at, best_home(layout, at)))
    }
  }

  found
}

fn overrun_advice(layout: Layout, agendas: [Agenda]) -> List<Advice> {
  var found = List<Advice>()
  for at, agenda in agendas {
    if agenda.minutes_over() == 0 { continue }
    found.push(Advice {
      concern: :overrun(agenda.session, agenda.minutes_over()),
      remedy: vetted(layout, relief(layout, at)),
    })
  }

  found
}

// The move that does most to end an overrun, and the cheapest of those that are enough.
fn relief(layout: Layout, session: Size) -> Change? {
  var options = layout.lineups[session].order.filter_map(cue => {
    cheapest(moves_of(layout, cue))
      .map(move => (layout.minutes_over(session, layout.without(session, cue)), move))
  })

  options.sort_by(((minutes_over, move)) => (minutes_over, move.price_rise))
  (try options.first()).1
}

// The cues that have somewhere to go come first, or a few that haven't could hide them all.
fn placing_advice(layout: Layout) -> List<Advice> {
  var waiting = layout.plan.cues_in(none)
    .filter(cue => not cue.is_pinned)
    .map(cue => (cue, best_home(layout, position_of(layout, cue))))
  waiting.sort_by(((cue, home)) => (home is none, cue.parts_ready is none))
  waiting.truncate(most_of_a_kind)
  waiting.map(((cue, home)) => about_cue(layout, :not_placed(cue), position_of(layout, cue), home))
}

fn saving_advice(layout: Layout, already_advised: [Int]) -> List<Advice> {
  var found = List<(Concern, Change)>()
  for at, cue in layout.plan.cues {
    if already_advised.has(cue.id) { continue }
    session = layout.plan.session(cue.session) else continue
    move = cheapest(moves_of(layout, at)) else continue
    if -move.price_rise.cents >= least_cents_saved {
      found.push((:cheaper_elsewhere(cue, session), move))
    }
  }

  found.sort_by(((_, move)) => move.price_rise.cents)
  found.truncate(most_of_a_kind)
  found.map(((concern, move)) => Advice { concern, remedy: vetted(layout, move) })
}

fn order_advice(layout: Layout) -> List<Advice> {
  layout.lineups.filter_map(lineup => {
    layout.tidy(lineup.session).map(change => Advice {
      concern: :untidy(layout.plan.sessions[lineup.session]),
      remedy: vetted(layout, change),
    })
  })
}

fn moves_of(layout: Layout, cue: Size) -> List<Change> {
  layout.lineups.filter_map(lineup => layout.move(cue, lineup.session))
}

// A swap disturbs a second cue, so it's only offered if no plain move will do.
fn best_home(layout: Layout, cue: Size, must_save: Bool = false) -> Change? {
  if cheapest(moves_of(layout, cue)) is some(move)
      and (move.price_rise.cents < 0 or not must_save) {
    return move
  }

  swap = try cheapest(layout.lineups.filter_map(lineup => layout.best_swap(cue, lineup.session)))
  if swap.price_rise.cents < 0 or not must_save { swap } else { none }
}

fn about_cue(layout: Layout, concern: Concern, cue: Size, change: Change?) -> Advice {
  if vetted(layout, change) is some(remedy) { return Advice { concern, remedy } }
  var excuses = List<Excuse>()
  for at, session in layout.plan.sessions {
    if layout.home_of(cue) != at {
      excuses.push(Excuse { session, obstacle: layout.obstacle(cue, at) })
    }
  }

  Advice { concern, remedy: none, excuses }
}

fn vetted(layout: Layout, change: read Change?) -> Proposal? {
  layout.proposal((try change).lineups)
}

fn position_of(layout: Layout, cue: Cue) -> Size {
  layout.plan.cues.find_where(other => other.id == cue.id) else panic("the cue is the plan's own")
}
