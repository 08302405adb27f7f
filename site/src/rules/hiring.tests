import ./fixtures {
  Sketch, alphorn, band, cue, cues_from, doubled, doubling_horn, horn, tuba, violin,
}

// With the usual breaks these run from 0:00 to 0:40, 0:40 to 2:40 and 2:40 to 3:20.
fn morning() -> List<Cue> {
  [cue(1, 40, horns: 2, violins: 3), cue(2, 100, violins: 5), cue(3, 30, horns: 1)]
}

test "a session hires the most that any one cue needs, and not their sum" {
  bill = Bill(Terms {}, band, morning())
  expect bill.sections.map(section => section.bookings.size) == [2, 5]
  expect bill.players() == 7
}

test "a player who waits between two cues is idle, and is paid for it" {
  expect book(Terms {}, morning(), horn, 1) == Booking {
    chair: 1,
    call: 0,
    release: 200,
    playing: 70,
    idle: 100,
    minutes_by_clock: 210,
    fee: 375.00,
  }
}

test "a chair is released after its own last cue, and still gets the minimum" {
  expect book(Terms {}, morning(), horn, 2) == Booking {
    chair: 2,
    call: 0,
    release: 40,
    playing: 40,
    idle: 0,
    minutes_by_clock: 180,
    fee: 300.00,
  }
}

test "a player is called for their first cue, unless the studio calls everyone at the start" {
  late = book(Terms {}, morning(), violin, 5)
  expect (late.call, late.release, late.idle) == (40, 160, 0)
  early = book(Terms { calls_are_staggered: false }, morning(), violin, 5)
  expect (early.call, early.release, early.idle) == (0, 160, 40)
}

test "unpaid breaks don't count toward overtime" {
  expect book(Terms { breaks_are_paid: false }, morning(), horn, 1).fee == 300.00
}

test "the total is the players and the room" {
  // The horns get 375 and 300, five violins get 180 each, and the room is 3½ hours at 425.
  expect Bill(Terms {}, band, morning()).total == 3062.50
  expect Bill(Terms {}, band, []).total == 0.00
}

// What's happening in each minute of a session: a cue, or none in a break.
fn minute_by_minute(terms: Terms, cues: [Cue]) -> List<Cue?> {
  var minutes = List<Cue?>(), since_break = 0
  for playing in cues {
    for _ in 0..playing.minutes {
      if since_break == terms.break_after {
        for _ in 0..terms.break_length { minutes.push(none) }
        since_break = 0
      }

      minutes.push(playing)
      since_break += 1
    }
  }

  minutes
}

test "bookings agree with a session that's played out minute by minute" (
  terms: Terms,
  sketches: [Sketch; 4],
) {
  cues = cues_from(sketches)
  minutes = minute_by_minute(terms, cues)
  bill = Bill(terms, [horn], cues)
  expect bill.running_time == minutes.size

  for booking in bill.sections[0].bookings {
    plays = minutes.map(now => now is some(current) and current.need(horn.id) >= booking.chair)
    call = if terms.calls_are_staggered { plays.find(true) else panic("they play") } else { 0 }
    release = (plays.find_last_where(it => it) else panic("they play")) + 1
    at_work = minutes[call..release].count(now => now is not none)
    expect (booking.call, booking.release) == (call, release)
    expect booking.playing == plays.count(it => it)
    expect booking.idle == at_work - booking.playing

    var paid: Int = terms.minimum_booking
    stay = if terms.breaks_are_paid { release - call } else { at_work }
    while paid < stay { paid += terms.overtime_step }
    expect booking.minutes_by_clock == paid
  }
}

test "only the first chair gets the premium, on its overtime too, and even when it plays alone" {
  principal = Instrument { ..horn, premium: 10 }
  expect hire(Terms {}, morning(), principal).bookings.map(it => it.extras.premium) == [37.50, 0.00]
  expect hire(Terms {}, [cue(1, 5, horns: 1)], principal).total() == 330.00
}

test "a double is paid once for the session, and only to the chairs that play it" {
  cues = [
    doubled(doubled(cue(1, 10, horns: 3), alphorn, [1]), tuba, [2]),
    doubled(cue(2, 10, horns: 2), tuba, [1, 2]),
  ]
  expect hire(Terms {}, cues, doubling_horn).bookings
      .map(it => (it.doubles.join("+"), it.extras.doubling.units))
    == [("Wagner tuba+Alphorn", 21_000), ("Wagner tuba", 15_000), ("", 0)]
}

test "on-costs are charged on the players, and not on the room" {
  expect Bill(Terms { on_cost_percent: 10.00 }, band, morning()).total == 3220.00
}

// Each horn's fee in cents, and its basis.
fn pay_of_horns(cues: [Cue], agreed_fee: Money) -> List<(Int, Basis)> {
  hire(Terms {}, cues, Instrument { ..horn, agreed_fee }).bookings
    .map(it => (it.fee.units, it.basis))
}

test "each chair gets the agreed fee, with no overtime, and a session without them pays nothing" {
  // By the clock, the first horn would get $375.
  expect pay_of_horns(morning(), 320.00) == [(32_000, :agreed), (32_000, :agreed)]
  expect pay_of_horns([cue(1, 40, violins: 1)], 320.00) == []
}

test "an agreed fee that's below the minimum booking is made up to it, with no overtime" {
  expect pay_of_horns(morning(), each<Money>(0.00, 299.99))[0] == (30_000, :guaranteed(180))
  expect pay_of_horns(morning(), 300.00)[0] == (30_000, :agreed)
}

test "an agreed fee is made up to the plain rate for the time that a chair plays" {
  // The first horn plays for 200 minutes, which at $100 an hour is $333.333…
  cues = [cue(1, 20, horns: 2), cue(2, 160, horns: 1), cue(3, 20, horns: 2)]
  expect pay_of_horns(cues, 333.33) == [(33_334, :guaranteed(200)), (33_333, :agreed)]
  expect pay_of_horns(cues, 333.34) == [(33_334, :agreed), (33_334, :agreed)]
}
