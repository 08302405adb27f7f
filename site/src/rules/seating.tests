import ./fixtures { cue, plan_of }
import ./score { Count }

test "everyone has a seat on the stage, and no two seats overlap" (horns: Count, violins: Count) {
  seating = Seating(plan_of([], [cue(1, 10, horns: horns), cue(2, 10, violins: violins)]))
  expect seating.seats.size == horns + violins
  for at, seat in seating.seats {
    expect seat.y < 0.01 and seat.x.hypot(seat.y) < F64(seating.radius)
    expect seating.seats[..at].all(other => (seat.x - other.x).hypot(seat.y - other.y) > 0.9)
  }
}
