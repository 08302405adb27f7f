import ./fixtures { Sketch, band, cue, cues_from, doubled, doubling_horn, plan_of, session, tuba }
import ./hiring { Bill }
import ./terms { Terms }

fn burdens_of(cues: [Cue]) -> List<Burden> {
  day = session(10, day: 8)
  burdens(Agenda(plan_of([day], cues.map(it => Cue { ..it, session: 10 })), day))
}

test "one short cue that needs all of the brass is found, with what they cost" {
  [found] = burdens_of([cue(1, 40, violins: 4), cue(2, 5, horns: 4, violins: 4)]) else panic("one")
  expect (found.cue.id, found.players(), found.cost()) == (2, 4, 1200.00)
  expect found.whole_sections == [:brass]
}

test "only the chairs that no other cue needs are counted" {
  [found] = burdens_of([cue(1, 40, horns: 1), cue(2, 5, horns: 4)]) else panic("one")
  expect (found.players(), found.cost()) == (3, 900.00)
  expect found.whole_sections == []
}

test "players that two cues share, a single guest and a lone cue aren't pointed out" {
  expect burdens_of([cue(1, 5, horns: 4), cue(2, 5, horns: 4), cue(3, 40, violins: 1)]) == []
  expect burdens_of([cue(1, 5, horns: 4)]) == []
}

test "a cue is pointed out just if the session would hire two or more fewer without it" (
  sketches: [Sketch; 4],
) {
  cues = cues_from(sketches)
  found = burdens_of(cues)
  whole = Bill(Terms {}, band, cues)
  for at, one in cues {
    rest = Bill(Terms {}, band, cues[..at] + cues[at + 1..])
    var spared = List<Money>()
    for position, section in whole.sections {
      for booking in section.bookings[rest.sections[position].bookings.size..] {
        spared.push(booking.fee)
      }
    }

    expect found.first_where(it => it.cue.id == one.id).map(it => (it.players(), it.cost()))
      == if spared.size >= 2 { some((spared.size, spared.sum())) } else { none }
  }
}

test "the fees that are given are the top chairs', and not those of a player on overtime" {
  [found] = burdens_of([cue(1, 200, horns: 1), cue(2, 5, horns: 3)]) else panic("one")
  expect found.cost() == 600.00
}

test "the sum counts the premium, doubling, cartage and on-costs of those who are brought in" {
  day = session(10, day: 8)
  var plan = plan_of([day], [cue(1, 40, violins: 1, session: 10)])
  plan.terms.on_cost_percent = 10.00
  plan.save_instrument(Instrument { ..doubling_horn, premium: 20, cartage: 7.00 })
  plan.save_cue(doubled(cue(2, 5, horns: 2, session: 10), tuba, [2]))

  // The first horn gets $360 and the second $450, before on-costs and cartage.
  expect burdens(Agenda(plan, day)).map(it => it.cost()) == [905.00]
}
