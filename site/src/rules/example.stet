// The score that a first visit opens with. It has the mistakes that a first draft would have.
import time { Date }
import ./orchestra { Standard }
import ./plan { Plan }
import ./score { Count, Cue, Session }
import ./terms { Length }

type Players = List<(Standard, Count)>

const strings: Players = [(:violin, 14), (:viola, 6), (:cello, 5), (:bass, 3)]
const few_strings: Players = [(:violin, 8), (:viola, 4), (:cello, 3), (:bass, 1)]
const low_strings: Players = [(:viola, 6), (:cello, 5), (:bass, 3)]
const quartet: Players = [(:violin, 2), (:viola, 1), (:cello, 1)]
const woodwind: Players = [(:flute, 2), (:oboe, 2), (:clarinet, 2), (:bassoon, 2)]
const wind_trio: Players = [(:flute, 1), (:oboe, 1), (:clarinet, 1)]
const brass: Players = [(:horn, 4), (:trumpet, 3), (:trombone, 3), (:tuba, 1)]
const horns: Players = [(:horn, 4)]
const drums: Players = [(:timpani, 1), (:percussion, 2)]
const choir: Players = [(:singer, 12)]
const harp: Players = [(:harp, 1)]
const piano: Players = [(:piano, 1)]
const tutti: Players = woodwind + brass + drums + strings

// `ready` is the day that its parts are ready, counted from the Monday of the sessions.
data Draft { slate: Text, title: Text, minutes: Length, players: Players, ready: Int? }

fn draft(slate: Str, title: Str, minutes: Length, players: Players, ready: Int? = -3) -> Draft {
  Draft { slate, title, minutes, players, ready }
}

const monday_morning: List<Draft> = [
  draft("1m1", "Main Title", 30, tutti + harp),
  draft("1m4", "Leaving Harbor", 20, woodwind + horns + strings),
  draft("2m1", "Open Water", 20, woodwind + strings + harp),
  draft("2m5", "The Squall", 25, tutti),
  draft("3m2", "Counting the Days", 15, few_strings),
  draft("3m6", "Landfall", 20, woodwind + horns + strings),
  draft("4m1", "The Salt Flats", 15, wind_trio + strings),
  draft("4m4", "Caravan", 20, woodwind + drums + strings),
  draft("4m7", "Ambush", 20, brass + drums + low_strings),
]

const monday_afternoon: List<Draft> = [
  draft("1m2", "Ines at the Window", 20, strings + harp),
  draft("1m5", "What Father Owed", 15, low_strings),
  draft("2m2", "Night Watch", 15, few_strings),
  draft("2m3", "A Sail!", 6, brass + strings),
  draft("2m6", "After the Storm", 20, strings),
  draft("3m1", "Becalmed", 15, few_strings + harp),
  draft("3m4", "The Last Barrel", 15, low_strings),
  draft("4m2", "Mirage", 20, strings + harp),
  draft("5m2", "Tomas Falls", 20, strings, ready: 1),
  draft("5m4", "The Long Walk", 15, strings),
]

const tuesday: List<Draft> = [
  draft("1m3", "The Letter", 15, piano + quartet),
  draft("1m6", "Market Day", 20, wind_trio + quartet),
  draft("2m4", "Cards Below Deck", 15, wind_trio + piano),
  draft("3m3", "Lullaby", 15, piano),
  draft("3m5", "A Gull", 10, wind_trio),
  draft("4m3", "The Well", 15, quartet),
  draft("4m5", "Voices in the Dunes", 8, choir + piano, ready: 1),
  draft("4m6", "Tea with the Governor", 20, piano + quartet),
  draft("5m1", "The Letter, Again", 15, piano + quartet, ready: 0),
  draft("6m2", "Forgiven", 15, wind_trio + quartet, ready: 1),
]

const thursday: List<Draft> = [
  draft("5m3", "The White City", 25, tutti + choir, ready: 2),
  draft("5m5", "At the Gates", 15, brass + drums + strings, ready: 2),
  draft("5m6", "The Weighing", 10, low_strings + choir, ready: 1),
  draft("5m7", "Escape by Night", 20, tutti, ready: 2),
  draft("6m1", "The Tide Turns", 15, woodwind + horns + strings, ready: 2),
  draft("6m3", "Burial at Sea", 15, strings + choir, ready: 2),
  draft("6m4", "Homeward", 15, woodwind + strings, ready: 2),
  draft("6m6", "The Salt Road", 20, tutti + choir, ready: 3),
  draft("6m7", "End Credits", 20, tutti, ready: 3),
]

const not_placed: List<Draft> = [
  draft("3m7", "First Footprints", 10, few_strings + harp),
  draft("6m5", "Ines Comes Home", 15, strings + piano, ready: none),
]

// The sessions are in the week after next, so that the example never looks out of date.
pub fn example_plan(today: Date) -> Plan {
  monday = days_after(today.monday(), 14)
  var example = orchestra.blank_plan("The Salt Road")
  add_session(edit example, "Orchestra", monday, 0, hour: 9, drafts: monday_morning)
  add_session(edit example, "Strings", monday, 0, hour: 14, drafts: monday_afternoon)
  add_session(edit example, "Chamber", monday, 1, hour: 10, drafts: tuesday)
  add_session(edit example, "Finale", monday, 3, hour: 10, drafts: thursday)
  add_cues(edit example, not_placed, monday, none)
  example
}

fn add_session(edit example: Plan, name: Str, monday: Date, day: Int, hour: Int, drafts: [Draft]) {
  id = example.unused_id()
  example.save_session(Session {
    id,
    name,
    date: days_after(monday, day),
    start: hour * 60,
    length: 240,
  })

  add_cues(edit example, drafts, monday, id)
}

fn add_cues(edit example: Plan, drafts: [Draft], monday: Date, session: Int?) {
  for one in drafts {
    cue = Cue {
      id: example.unused_id(),
      slate: one.slate,
      title: one.title,
      minutes: one.minutes,
      needs: Map.of(one.players, ((instrument, count)) => (instrument.id(), count)),
      parts_ready: one.ready.map(days => days_after(monday, days)),
      session,
    }

    example.save_cue(cue) catch _ {
      panic("the example uses only its own sessions and instruments")
    }
  }
}

fn days_after(day: Date, days: Int) -> Date {
  day.plus_days(days) else panic("the calendar doesn't end this soon")
}

test "the example has forty cues, and every session fits its room" {
  example = example_plan(Date.of(2027, 1, 8) else panic("that's a date"))
  expect example.cues.size == 40
  expect example.sessions.map(it => "{it.date}")
    == ["2027-01-18", "2027-01-18", "2027-01-19", "2027-01-21"]
  expect example.sessions.all(it => example.bill(it.id).running_time <= it.length)
}
