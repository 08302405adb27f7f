// How times and lengths are written.
import ./score { Session }
import ./terms { minutes_in_a_day }

// The time of day that's this many minutes into a session. "+1" marks the next day.
pub fn clock(session: Session, minutes: Int) -> Text {
  since_midnight = session.start + minutes
  (days, minute) = (since_midnight / minutes_in_a_day, since_midnight % minutes_in_a_day)
  of_day = "{(minute / 60).zero_pad(2)}:{(minute % 60).zero_pad(2)}"
  if days == 0 { of_day } else { "{of_day}+{days}" }
}

pub fn length(minutes: Int) -> Text {
  match (minutes / 60, minutes % 60) {
    (0, _) => "{minutes} min"
    (hours, 0) => "{hours} h"
    (hours, rest) => "{hours} h {rest} min"
  }
}
