import ./fixtures { cue, plan_of, session }
import ./terms { Length }

test "cues follow one another, around the breaks" {
  short = session(1, day: 8, length: 120)
  cues = [cue(2, 50, session: 1), cue(3, 30, session: 1), cue(4, 35, session: 1)]
  agenda = Agenda(plan_of([short], cues), short)
  expect agenda.slots.map(slot => (slot.start, slot.end)) == [(0, 50), (60, 90), (90, 135)]
  expect (agenda.minutes_over(), agenda.spare_minutes()) == (15, 0)
}

test "a session that ends in time isn't over, even at its last minute" {
  (length, spare) = each<(Length, Int)>((50, 0), (65, 15))
  day = session(1, day: 8, length: length)
  agenda = Agenda(plan_of([day], [cue(2, 50, session: 1)]), day)
  expect (agenda.minutes_over(), agenda.spare_minutes()) == (0, spare)
}

test "sessions clash if they overlap, even across midnight, but not if they only touch" {
  morning = session(1, day: 8)
  expect clash(morning, [morning, Session { ..session(2, day: 8), start: 14 * 60 }]) is none
  expect clash(morning, [Session { ..session(2, day: 8), start: 14 * 60 - 1 }]) is not none
  expect clash(morning, [session(2, day: 7, length: 1440), session(3, day: 9)]) is none
  expect clash(morning, [Session { ..session(2, day: 7, length: 720), start: 23 * 60 }]) is not none
}
