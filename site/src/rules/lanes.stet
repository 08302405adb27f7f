// A session laid out along its clock, for the chart of who plays when. Times are in minutes from
// its start.
import ./agenda { Agenda }
import ./hiring { Booking, Section }
import ./score { Instrument }
import ./terms { Terms }

pub type Activity = playing | idle | released

// A stretch that's `released` is paid for, after the player has gone.
pub data Stretch { activity: Activity, start: Int, end: Int }

// The chairs of one instrument that play the same cues, and so have the same day. `booking` is the
// first of theirs.
pub data Lane {
  instrument: Instrument,
  booking: Booking,
  last_chair: Int,
  stretches: List<Stretch>,
}

pub fn Lane.name(self) -> Text {
  first = @booking.chair
  if first == @last_chair {
    "{@instrument.name} {first}"
  } else {
    "{@instrument.name} {first}–{@last_chair}"
  }
}

pub fn lanes(terms: Terms, agenda: Agenda) -> List<Lane> {
  agenda.bill.sections.flat_map(section => lanes_of(terms, agenda, section))
}

// A chair plays only cues that the one below it plays, so equal minutes mean the same cues.
fn lanes_of(terms: Terms, agenda: Agenda, section: Section) -> List<Lane> {
  var found = List<Lane>()
  for booking in section.bookings {
    if found.last()?.booking.playing == booking.playing {
      found[found.size - 1].last_chair = booking.chair
    } else {
      found.push(Lane {
        instrument: section.instrument,
        booking,
        last_chair: booking.chair,
        stretches: stretches(terms, agenda, section.instrument, booking),
      })
    }
  }

  found
}

fn stretches(
  terms: Terms,
  agenda: Agenda,
  instrument: Instrument,
  booking: Booking,
) -> List<Stretch> {
  present = agenda.slots.filter(slot => booking.call <= slot.start and slot.end <= booking.release)
  var found = present.map(slot => Stretch {
    activity: if slot.cue.need(instrument.id) >= booking.chair { :playing } else { :idle },
    start: slot.start,
    end: slot.end,
  })

  stay = if terms.breaks_are_paid {
    booking.release - booking.call
  } else {
    booking.playing + booking.idle
  }

  unused = booking.minutes_by_clock - stay
  if unused > 0 {
    found.push(Stretch {
      activity: :released,
      start: booking.release,
      end: booking.release + unused,
    })
  }

  found
}

// When each break starts.
pub fn breaks(terms: Terms, agenda: Agenda) -> List<Int> {
  if terms.break_length == 0 { return [] }
  var starts = List<Int>()
  var start: Int = terms.break_after
  while start < agenda.bill.running_time {
    starts.push(start)
    start += terms.break_length + terms.break_after
  }

  starts
}
