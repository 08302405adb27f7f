import ./fixtures { Costs, Placed, cue, march, plan_of, session, three_days, with_costs }
import ./score { Cue, Session }

fn orders(change: Change?) -> List<List<Size>> {
  if change is some(found) { found.lineups.map(it => it.order) } else { [] }
}

// Each cue's id is its position. The second session has a short cue that needs four horns.
fn four_cue_layout(length: Int = 240, ready: Int = 1) -> Layout {
  Layout(
    plan_of(
      [session(10, day: 8, length: length), session(20, day: 9)],
      [
        cue(0, 20, horns: 4, session: 10),
        cue(1, 20, violins: 2, session: 10),
        cue(2, 30, violins: 2, session: 20),
        cue(3, 5, horns: 4, session: 20, ready: ready),
      ],
    ),
    march(1),
  )
}

test "a cue moves in next to those that share its players" {
  change = four_cue_layout().move(3, 0)
  expect orders(change) == [[0, 3, 1], [2]]
  expect change?.price_rise == Price { cents: -120_000 }
}

test "if there's no room, a cue can swap with one that suits its own session" {
  full = four_cue_layout(length: 44)
  expect full.obstacle(3, 0) == :no_room and full.move(3, 0) is none
  expect orders(full.best_swap(3, 0)) == [[0, 3], [2, 1]]
}

test "neither cue of a swap goes to a session that's too soon for its parts" {
  late = four_cue_layout(ready: 9)
  expect late.obstacle(3, 0) == :no_parts
  expect late.move(3, 0) is none and late.best_swap(3, 0) is none
  expect orders(late.best_swap(1, 1)) == [[3, 1], [0, 2]]
}

test "pins and locks are obstacles" {
  locked = Session { ..session(10, day: 8), is_locked: true }
  cues = [cue(0, 5, session: 10), cue(1, 5), Cue { ..cue(2, 5), is_pinned: true }]
  layout = Layout(plan_of([locked, session(20, day: 9)], cues), march(1))
  expect layout.obstacle(0, 1) == :leaves_locked
  expect layout.obstacle(1, 0) == :locked
  expect layout.obstacle(2, 1) == :pinned
}

test "tidying brings a section's cues together" {
  cues = [
    cue(0, 20, horns: 4, session: 10),
    cue(1, 150, violins: 1, session: 10),
    cue(2, 20, horns: 4, session: 10),
  ]
  var layout = Layout(plan_of([session(10, day: 8)], cues), march(1))
  change = layout.tidy(0) else panic("the horns are waiting")

  // They stayed for 3 h 40, which is 45 minutes of overtime each, at $150 an hour.
  expect change.price_rise == Price { cents: -45_000, idle: -600 }
  layout.apply(change)
  expect layout.tidy(0) is none
}

test "a move or a swap is priced at what it does to the plan's total, cartage and all" (
  placed: [Placed; 5],
  is_locked: Bool,
  costs: Costs,
) {
  layout = Layout(with_costs(three_days(placed, is_locked), costs), march(1))
  for at in 0..placed.size {
    for to in 0..layout.lineups.size {
      for change in [layout.move(at, to), layout.best_swap(at, to)].filter_map(it => it) {
        expect layout.proposal(change.lineups)?.saving.units == -change.price_rise.cents
      }
    }
  }
}
