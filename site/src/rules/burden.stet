// Finds the players that a session hires for the sake of just one cue.
import ./agenda { Agenda }
import ./hiring { Section, hired }
import ./score { Count, Cue, Family, Instrument }
import ./terms { Money }

// One guest for one cue is ordinary, but from this many it's worth pointing out.
const notable_players = 2

// How many fewer of an instrument the session would hire without the cue at this position.
pub fn hired_only_for(cues: [Cue], at: Size, instrument: Int) -> Count {
  require at < cues.size

  // Those are the top chairs, and no other cue needs any of them.
  claim if result > 0 { cues[at].need(instrument) == hired(cues, instrument) }
  claim every other, cue in cues {
    other == at or cue.need(instrument) <= hired(cues, instrument) - result
  }

  // Each of the chairs below them is needed by another cue.
  claim result == hired(cues, instrument) or any other, cue in cues {
    other != at and cue.need(instrument) == hired(cues, instrument) - result
  }

  others = max(hired(cues[..at], instrument), hired(cues[at + 1..], instrument))
  max(0, cues[at].need(instrument) - others)
}

// The players of one instrument who are hired for just one cue, and what they cost in all.
pub data Guests { instrument: Instrument, count: Int, cost: Money }

pub data Burden {
  cue: Cue,
  guests: List<Guests>,
  // The families that wouldn't be in the session at all without this cue.
  whole_sections: List<Family>,
}

pub fn Burden.players(self) -> Int { @guests.sum(it => it.count) }

pub fn Burden.cost(self) -> Money { @guests.sum(it => it.cost) }

// The cues that bring in several players by themselves. A session's only cue isn't a burden on it.
pub fn burdens(agenda: Agenda) -> List<Burden> {
  if agenda.cues.size < 2 { return [] }
  var found = List.filled_by(agenda.cues.size, at => burden_of(agenda, at))
  found.retain(burden => burden.players() >= notable_players)
  found
}

fn burden_of(agenda: Agenda, at: Size) -> Burden {
  guests = agenda.bill.sections.filter_map(section => guests_in(section, agenda.cues, at))
  whole_sections = Family.all.filter(family => {
    count = guests.sum(it => if it.instrument.family == family { it.count } else { 0 })
    count >= notable_players and count == family_size(agenda, family)
  })

  Burden { cue: agenda.cues[at], guests, whole_sections }
}

fn guests_in(section: Section, cues: [Cue], at: Size) -> Guests? {
  count = hired_only_for(cues, at, section.instrument.id)
  if count == 0 { return none }
  top_chairs = section.bookings[section.bookings.size - count..]
  Guests { instrument: section.instrument, count, cost: top_chairs.sum(booking => booking.total()) }
}

fn family_size(agenda: Agenda, family: Family) -> Int {
  agenda.bill.sections.sum(it => if it.instrument.family == family { it.bookings.size } else { 0 })
}
