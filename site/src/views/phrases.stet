// The sentences in which the page gives its advice: on a suggestion's card, in the better plan's
// dialog, and beside each session in a cue's dialog.
import locale
import ../desk
import ../rules/advice { Concern, Excuse }
import ../rules/burden { Burden }
import ../rules/layout { Obstacle }
import ../rules/proposal { Move, Proposal }
import ../rules/score { Cue, Session }
import ../rules/terms { Money }
import ../rules/words

pub fn headline(concern: Concern) -> Text {
  match concern {
    :burden(burden, _) => "{burden.cue.name()} brings in {who_is_brought_in(burden)}"
    :late_parts(cue, _) if cue.parts_ready is none => "{cue.name()} has no date for its parts"
    :late_parts(cue, _) => "{cue.name()} won't have its parts in time"
    :overrun(session, minutes) => "{session.name} runs {words.length(minutes)} over"
    :not_placed(cue) => "{cue.name()} needs a session"
    :cheaper_elsewhere(cue, _) => "{cue.name()} would cost less elsewhere"
    :untidy(session) => "{session.name} has a better running order"
  }
}

fn who_is_brought_in(burden: Burden) -> Text {
  if burden.whole_sections.is_empty() { return "{burden.players()} more players" }
  "the whole {locale.list(burden.whole_sections.map(family => Text(family.section)))}"
}

pub fn detail(concern: Concern) -> Text {
  match concern {
    :burden(burden, session) => {
      roll = burden.guests.map(it => "{it.instrument.name} ×{it.count}").join(", ")
      "{session.name} pays {burden.players()} players {desk.money(burden.cost())} for just these {words.length(burden.cue.minutes)}: {roll}."
    }
    :late_parts(cue, session) => "{session.name} is on {desk.day(session.date)}. {parts_due(cue)}"
    :overrun(session, _) => "The room is free until {words.clock(session, session.length)}."
    :not_placed(cue) => parts_due(cue)
    :cheaper_elsewhere(_, session) => "It's in {session.name} now."
    :untidy(_) => "Cues that share players can be closer together."
  }
}

fn parts_due(cue: Cue) -> Text {
  day = cue.parts_ready else return "Its parts have no date yet."
  "Its parts are ready on {desk.day(day)}."
}

pub table excuse(obstacle: Obstacle?) -> Str {
  some(:passed)        => "its day has passed"
  some(:pinned)        => "the cue is pinned"
  some(:leaves_passed) => "the cue is in a session whose day has passed"
  some(:leaves_locked) => "the cue's session is locked"
  some(:locked)        => "locked"
  some(:no_parts)      => "parts not ready"
  some(:no_room)       => "no room"
  none                 => "saves nothing"
}

pub fn nowhere_better(excuses: [Excuse]) -> Text {
  reasons = excuses.map(it => "{it.session.name}: {excuse(it.obstacle)}.")
  "There's nowhere better. {reasons.join(" ")}"
}

// Why no move is suggested for a session that runs over.
pub fn no_relief(session: Session) -> Str {
  if session.has_passed(desk.today) { return "Its day has passed, so no move is suggested." }
  if session.is_locked { return "It's locked, so no move is suggested." }
  "No single move helps. Try “Find a better plan” before you book more room time."
}

pub fn destinations(moves: [Move]) -> Text {
  moves.map(move => "{move.cue.name()} goes to {move.to.name}.").join(" ")
}

pub fn would_still_be_over(session: Session, minutes: Int) -> Text {
  "{session.name} would still be {words.length(minutes)} over."
}

// What the button that accepts a remedy says.
pub fn action_label(remedy: Proposal) -> Text {
  match remedy.moves() {
    [] => "Reorder"
    [move] => "{if move.from is none { "Place in" } else { "Move to" }} {move.to.name}"
    else => "Swap"
  }
}

pub fn money_effect(saving: Money) -> Text {
  if saving > 0.00 { return "Saves {desk.money(saving)}" }
  if saving < 0.00 { return "Adds {desk.money(saving.abs())}" }
  "Costs the same"
}

// Idle time is only mentioned where it's the whole gain.
pub fn effect(remedy: Proposal) -> Text {
  if remedy.saving == 0.00 and remedy.idle_saved() > 0 {
    return "{words.length(remedy.idle_saved())} less idle"
  }

  money_effect(remedy.saving)
}

// The rest are for a better plan.

pub const no_better_plan = "No better plan was found."

// `minutes` is how far over the better plan leaves a session that runs over now.
pub fn overrun_outcome(session: Session, minutes: Int) -> Text {
  if minutes == 0 { return "This ends {session.name}'s overrun." }
  "{session.name} is still {words.length(minutes)} over."
}

pub fn what_changes(moves: [Move]) -> Str {
  if moves.is_empty() { return "Only the running orders change." }
  "The running orders may change, and these cues move. Each has its parts in time."
}

pub fn route(move: Move) -> Text { "{move.from?.name else "Not placed"} → {move.to.name}" }

pub fn still_not_placed(cues: [Cue]) -> Text { "Still not placed: {names_of(cues)}." }

pub fn still_without_parts(cues: [Cue]) -> Text {
  "Left where they were, without their parts: {names_of(cues)}."
}

fn names_of(cues: [Cue]) -> Text { cues.map(cue => cue.name()).join(", ") }
