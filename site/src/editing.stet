// Which dialog is open. Each has a copy of what it was opened on, or none to add something new.
import ./desk
import ./rules/plan { Plan }
import ./rules/score { Cue, Instrument, Session }

pub type Subject = cue(Cue?) | session(Session?) | instrument(Instrument?)

pub var subject: Subject? = none

// A dialog saves the whole of its item, so it mustn't once another tab has changed that.
pub live is_out_of_date = @subject is some(opened) and not is_still_in(desk.current, opened)

// This compares whole items, since a removed one's id may have gone to another. A cue still counts
// if it has only lost a session that was removed, as she can choose it a new one.
fn is_still_in(plan: Plan, opened: Subject) -> Bool {
  match opened {
    :cue(some(cue)) => plan.cues.has(Cue { ..cue, session: plan.session(cue.session)?.id })
    :session(some(session)) => plan.sessions.has(session)
    :instrument(some(one)) => plan.instruments.has(one)
    :cue(none) | :session(none) | :instrument(none) => true
  }
}

pub fn open(take next: Subject) { @subject = next }

pub fn close() { @subject = none }
