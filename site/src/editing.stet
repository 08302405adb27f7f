// Which dialog is open. Each has a copy of what it was opened on, or none to add something new.
import ./rules/score { Cue, Instrument, Session }

pub type Subject = cue(Cue?) | session(Session?) | instrument(Instrument?)

pub var subject: Subject? = none

pub fn open(take next: Subject) { @subject = next }

pub fn close() { @subject = none }
