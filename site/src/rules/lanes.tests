import ./fixtures { Sketch, cue, cues_from, horn, plan_of, session }
import ./score { Cue }
import ./terms { Rate }

fn agenda_of(cues: [Cue], terms: Terms) -> Agenda {
  day = session(10, day: 8)
  Agenda(plan_of([day], cues.map(it => Cue { ..it, session: 10 }), terms: terms), day)
}

test "chairs with the same day share a lane" {
  agenda = agenda_of([cue(1, 20, horns: 4), cue(2, 20, violins: 1), cue(3, 5, horns: 2)], Terms {})
  found = lanes(Terms {}, agenda)
  expect found.map(lane => lane.name()) == ["Horn 1–2", "Horn 3–4", "Violin 1"]
  expect found[0].stretches.map(it => (it.activity, it.start, it.end))
    == [(:playing, 0, 20), (:idle, 20, 40), (:playing, 40, 45), (:released, 45, 180)]
}

test "the chart shows the minutes that the bill counts" (terms: Terms, sketches: [Sketch; 4]) {
  agenda = agenda_of(cues_from(sketches), terms)
  pauses = breaks(terms, agenda)
  found = lanes(terms, agenda)
  expect found.sum(lane => lane.last_chair - lane.booking.chair + 1) == agenda.bill.players()
  for lane in found {
    var playing = 0, idle = 0
    for stretch in lane.stretches {
      paused = pauses.count(start => stretch.start <= start < stretch.end) * terms.break_length
      if stretch.activity == :playing { playing += stretch.end - stretch.start - paused }
      if stretch.activity == :idle { idle += stretch.end - stretch.start - paused }
    }

    expect (playing, idle) == (lane.booking.playing, lane.booking.idle)

    // The time that's paid for after they've gone makes up the rest.
    gone = lane.stretches.filter(it => it.activity == :released).sum(it => it.end - it.start)
    rested = pauses.count(start => lane.booking.call <= start < lane.booking.release)
    paid_rest = if terms.breaks_are_paid { rested * terms.break_length } else { 0 }
    expect playing + idle + paid_rest + gone == lane.booking.minutes_by_clock

    section = agenda.bill.sections.first_where(it => it.instrument == lane.instrument)
      else panic("it's hired")
    for booking in section.bookings[lane.booking.chair - 1..lane.last_chair] {
      expect booking == Booking { ..lane.booking, chair: booking.chair }
    }
  }
}

test "an agreed fee changes no bar" (terms: Terms, sketches: [Sketch; 4], agreed_fee: Rate) {
  by_clock = agenda_of(cues_from(sketches), terms)
  var plan = plan_of([by_clock.session], by_clock.cues, terms: terms)
  plan.save_instrument(Instrument { ..horn, agreed_fee })
  expect lanes(terms, Agenda(plan, by_clock.session)).map(it => (it.name(), it.stretches))
    == lanes(terms, by_clock).map(it => (it.name(), it.stretches))
}
