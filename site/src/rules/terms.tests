test "a break follows each fifty minutes, unless the recording ends there" {
  terms = Terms {}
  expect [0, 49, 50, 51, 100].map(done => terms.resumes_at(done)) == [0, 49, 60, 61, 120]
  expect [0, 49, 50, 51, 100].map(done => terms.finishes_at(done)) == [0, 49, 50, 61, 110]
}

test "a short stay is paid as the minimum booking" {
  expect Terms {}.fee(100.00, each(1, 8, 179, 180)) == 300.00
}

test "overtime is paid in whole steps, at its own rate" {
  terms = Terms {}
  expect terms.fee(100.00, 181) == 337.50
  expect terms.fee(100.00, 195) == 337.50
  expect terms.fee(100.00, 196) == 375.00
}

test "a part of a cent goes to the player" {
  // Twenty minutes at $100 an hour is $33.333…
  expect Terms { minimum_booking: 20 }.fee(100.00, 5) == 33.34
}

test "the room has its own minimum and no overtime rate, and is free if it isn't used" {
  terms = Terms { room_rate: 400.00, room_minimum: 120 }
  expect terms.room_fee(0) == 0.00
  expect terms.room_fee(10) == 800.00
  expect terms.room_fee(121) == 900.00
}

test "the premium is rounded up, and then the on-costs are, on the fee and the premium together" {
  // A quarter of $100.01 is $25.0025, and half of $125.02 is $62.51.
  expect Terms { on_cost_percent: 50.00 }.extras(100.01, 25, 0, 0.00)
    == Extras { premium: 25.01, on_costs: 62.51 }
  expect Terms { on_cost_percent: 0.01 }.extras(0.01, 0, 0, 0.00) == Extras { on_costs: 0.01 }
  expect Terms {}.extras(100.01, 0, 0, 0.00) == Extras {}
}

test "there are no on-costs on cartage" {
  expect Terms { on_cost_percent: 10.00 }.extras(100.00, 0, 0, 50.00)
    == Extras { cartage: 50.00, on_costs: 10.00 }
}

test "doubling is a share of the fee alone, with its percentages added before it's rounded" {
  // Rounding 50% and each 20% of $100.01 apart would give $70.02 and $90.03.
  expect [0, 1, 2, 3].map(doubles => Terms {}.extras(100.01, 25, doubles, 0.00).doubling.units)
    == [0, 5001, 7001, 9001]
  expect Terms { on_cost_percent: 10.00 }.extras(100.00, 0, 1, 0.00).on_costs == 15.00
}
