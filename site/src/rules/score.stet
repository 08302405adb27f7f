// The things that a plan is made of: instruments, cues and sessions.
import json { Json }
import time { Date }
import unicode
import ./terms { Length, Rate, Share, minutes_in_a_day }

pub const max_players = 200

pub type Count = Int where 0 <= it <= max_players, "must be from 0 to 200"
pub type MinuteOfDay = Int where 0 <= it < minutes_in_a_day

// These are in the order of a score, from the top of the page down.
pub table Family | label: Str    | section: Str {
  woodwind       | "Woodwind"    | "woodwind section"
  brass          | "Brass"       | "brass section"
  percussion     | "Percussion"  | "percussion section"
  keys           | "Keys & harp" | "keys and harp section"
  voices         | "Voices"      | "choir"
  strings        | "Strings"     | "string section"
}

// Something else that an instrument's players can be asked to play, such as a flute's piccolo. Cues
// know it by its id, so it can be renamed.
pub data Double { key id: Int, name: Text }

pub Double is Json

// A double needs a name, and can't share that, ignoring case, or its id with another of the list.
pub fn Double.stands_out(self, among: [Double]) -> Bool {
  key = unicode.name_key(@name)
  not key.is_empty() and among.count(it => it.id == @id or unicode.name_key(it.name) == key) == 1
}

pub data Instrument {
  key id: Int,
  name: Text,
  family: Family,
  rate: Rate,
  // What each chair gets for a session, in place of pay by the clock.
  agreed_fee: Rate? = none,
  // Who usually plays it, from the first chair down.
  players: List<Text> = [],
  // What its first chair gets for being the principal.
  premium: Share = 0,
  // What each chair gets for transport, once for each date.
  cartage: Rate = 0.00,
  doubles: List<Double> = [],
}

pub Instrument is Json

// Two instruments may each have a double of the same name, so this tells them apart.
pub fn Instrument.heading(self, double: Double) -> Text { "{@name}/{double.name}" }

// One chair of an instrument plays one of that instrument's doubles. Both are given by their ids.
pub data Doubling { instrument: Int, double: Int, chair: Int }

pub Doubling is Json

pub fn Doubling.is_of(self, instrument: Int, double: Int) -> Bool {
  claim result == (self == Doubling { instrument, double, chair: @chair })

  @instrument == instrument and @double == double
}

pub data Cue {
  key id: Int,
  // Its number in the film, such as 2m4 for the fourth cue of reel two.
  slate: Text = "",
  title: Text,
  // How long it takes to record, with its rehearsal and all of its takes.
  minutes: Length,
  // How many players it needs, by the instrument's id.
  needs: Map<Int, Count> = Map(),
  // This is none until the copyist has promised a day.
  parts_ready: Date? = none,
  session: Int? = none,
  is_pinned: Bool = false,
  doublings: Set<Doubling> = Set(),
}

pub Cue is Json

pub data Session {
  key id: Int,
  name: Text,
  date: Date,
  start: MinuteOfDay,
  // How long the room is free for.
  length: Length,
  is_locked: Bool = false,
}

pub Session is Json

// A session is open all through its own day.
pub fn Session.has_passed(self, today: Date) -> Bool { @date < today }

// Suggestions leave a session alone if it's closed. She can still change it by hand.
pub fn Session.is_closed(self, today: Date) -> Bool { @is_locked or @has_passed(today) }

// The minutes by which it would run past the end of the room's time, or 0 if it wouldn't.
pub fn Session.minutes_over(self, running_time: Int) -> Int { max(0, running_time - @length) }

pub fn Cue.need(self, instrument: Int) -> Count {
  claim if @needs.has(instrument) { @needs.get(instrument) == result } else { result == 0 }

  @needs.get(instrument) else 0
}

// The chairs that play one of an instrument's doubles, from the first down.
pub fn Cue.chairs_on(self, instrument: Int, double: Int) -> List<Int> {
  @doublings.filter(it => it.is_of(instrument, double)).map(it => it.chair).sorted()
}

// Puts these chairs on a double, and takes any others off it.
pub fn Cue.set_chairs(edit self, instrument: Int, double: Int, chairs: [Int]) {
  claim identical(self, Cue { ..old self, doublings: @doublings })
  claim every it: Doubling {
    @doublings.has(it)
      == if it.is_of(instrument, double) { chairs.has(it.chair) } else { (old @doublings).has(it) }
  }

  @doublings.retain(it => not it.is_of(instrument, double))
  for chair in chairs { @doublings.add(Doubling { instrument, double, chair }) }
}

pub fn Cue.players(self) -> Int { @needs.values().sum() }

pub fn Cue.name(self) -> Text {
  if @slate.is_empty() { @title } else { "{@slate} {@title}" }
}

// Parts that are ready on the day of the session are in time for it.
pub fn Cue.is_ready_for(self, session: Session) -> Bool {
  @parts_ready is some(day) and day <= session.date
}

pub fn total_minutes(cues: [Cue]) -> Int { cues.sum(cue => cue.minutes) }
