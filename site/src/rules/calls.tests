import ./fixtures { Sketch, cues_from, horn, plan_of, session }
import ./score { MinuteOfDay, Session }
import ./terms { Rate, Share, Terms }

// Reads "00:05+1" back as minutes from the midnight before the session.
fn minutes_at(clock: Str) -> Int {
  (of_day, days) = clock.cut('+')
  (hours, minutes) = of_day.cut(':')
  ((number(days else "0") * 24) + number(hours)) * 60 + number(minutes else "")
}

fn number(digits: Str) -> Int { digits.to_int() else panic("that's no number") }

test "the payroll file has each player's own figures, and its totals add up to the total" (
  terms: Terms,
  premium: Share,
  cartage: Rate,
  start: MinuteOfDay,
  morning: [Sketch; 3],
  evening: [Sketch; 2],
) {
  sessions = [Session { ..session(10, day: 8), start }, session(20, day: 9)]
  var cues = cues_from(morning[..] + evening)
  for at in 0..cues.size {
    cues[at].session = if at < morning.size { 10 } else { 20 }
  }

  var plan = plan_of(sessions, cues, terms: terms)
  plan.save_instrument(Instrument {
    ..horn,
    players: [`Ana "Nan" Lee, Jr.`, "", "Cy"],
    premium,
    cartage,
  })

  rows = csv.rows(as_csv(sessions.map(day => Agenda(plan, day))), ',')[1..].list()
  expect rows.sum(row => Money.read(row[11]) else panic("that's no total")) == plan.total()

  for day in sessions {
    bill = plan.bill(day.id)
    own = rows.filter(row => row[0] == day.name and row[1] == "{day.date}")
    expect own.size == bill.players() + 1
    for at, line in calls(bill) {
      expect own[at][2..4] == [line.chair, line.player]
      expect (minutes_at(own[at][4]), minutes_at(own[at][5]))
        == (day.start + line.call, day.start + line.release)
      expect own[at][6..8] == ["{line.idle}", "{line.fee}"]
      extras = line.extras
      expect own[at][8..]
        == [extras.premium, extras.cartage, extras.on_costs, line.total].map(it => "{it}")
    }
  }
}
