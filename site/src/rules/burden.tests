import ./fixtures { cue, plan_of, session }

fn burdens_of(cues: [Cue]) -> List<Burden> {
  day = session(10, day: 8)
  burdens(Agenda(plan_of([day], cues.map(it => Cue { ..it, session: 10 })), day))
}

test "one short cue that needs all of the brass is found, with what they cost" {
  [found] = burdens_of([cue(1, 40, violins: 4), cue(2, 5, horns: 4, violins: 4)]) else panic("one")
  expect (found.cue.id, found.players(), found.fees()) == (2, 4, 1200.00)
  expect found.whole_sections == [:brass]
}

test "only the chairs that no other cue needs are counted" {
  [found] = burdens_of([cue(1, 40, horns: 1), cue(2, 5, horns: 4)]) else panic("one")
  expect (found.players(), found.fees()) == (3, 900.00)
  expect found.whole_sections == []
}

test "players that two cues share, a single guest and a lone cue aren't pointed out" {
  expect burdens_of([cue(1, 5, horns: 4), cue(2, 5, horns: 4), cue(3, 40, violins: 1)]) == []
  expect burdens_of([cue(1, 5, horns: 4)]) == []
}
