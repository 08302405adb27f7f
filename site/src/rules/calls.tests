import ./fixtures { Costs, Sketch, cues_from, plan_of, session, with_costs }
import ./score { MinuteOfDay, Session }
import ./terms { Terms }

// Reads "00:05+1" back as minutes from the midnight before the session.
fn minutes_at(clock: Str) -> Int {
  (of_day, days) = clock.cut('+')
  (hours, minutes) = of_day.cut(':')
  ((number(days else "0") * 24) + number(hours)) * 60 + number(minutes else "")
}

fn number(digits: Str) -> Int { digits.to_int() else panic("that's no number") }

fn money(cell: Str) -> Money { Money.read(cell) else panic("that's no sum of money") }

test "the payroll file has each player's own figures, and its totals add up to the total" (
  terms: Terms,
  costs: Costs,
  start: MinuteOfDay,
  morning: [Sketch; 3],
  evening: [Sketch; 2],
) {
  var cues = cues_from(morning[..] + evening)
  for at in 0..cues.size {
    cues[at].session = if at < morning.size { 10 } else { 20 }
  }

  var plan =
    with_costs(plan_of([session(10, day: 1), session(20, day: 2)], cues, terms: terms), costs)
  plan.save_session(Session { ..plan.sessions[0], start })
  plan.save_instrument(Instrument {
    ..plan.instruments[0],
    players: [`Ana "Nan" Lee, Jr.`, "", "Cy"],
  })

  sessions = plan.sessions
  rows = csv.rows(as_csv(sessions.map(day => Agenda(plan, day))), ',')[1..].list()
  expect rows.sum(row => money(row[13])) == plan.total()

  for day in sessions {
    bill = plan.bill(day.id)
    own = rows.filter(row => row[0] == day.name and row[1] == "{day.date}")
    expect own.size == bill.players() + 1
    for at, line in calls(bill) {
      expect own[at][2..4] == [line.chair, line.player]
      expect (minutes_at(own[at][4]), minutes_at(own[at][5]))
        == (day.start + line.call, day.start + line.release)
      expect own[at][6..9] == ["{line.idle}", "{line.fee}", line.doubles]
      extras = line.extras
      expect own[at][9..13].map(money)
        == [extras.premium, extras.doubling, extras.cartage, extras.on_costs]
      expect money(own[at][13]) == line.fee + own[at][9..13].sum(money)
    }
  }
}
