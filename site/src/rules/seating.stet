// Lays out an orchestra in arcs round a conductor at the origin. A unit is the width of one chair.
import ./hiring { hired }
import ./plan { Plan }
import ./score { Family }

// From the front of the stage to the back, and in each band from the left.
const bands: List<List<Family>> = [[:strings], [:keys, :woodwind], [:percussion, :brass], [:voices]]
const front_row = 3
const widest_spacing = 1.3
const half_turn = 3.14159265

pub data Chair { instrument: Int, family: Family, number: Int }
pub data Seat { chair: Chair, x: F64, y: F64 }
pub data Seating { seats: List<Seat>, radius: Int }

data Spot { row: Int, angle: F64 }

// There's a seat for everyone that the score needs, so every session has the same stage.
pub fn Seating.new(plan: Plan) -> Seating {
  var seats = List<Seat>(), row = front_row
  for band in bands {
    chairs = band.flat_map(family => chairs_of(plan, family))
    rows = rows_needed(chairs.size, row)
    for at, spot in spots(chairs.size, row, rows) {
      distance = F64(spot.row)
      seats.push(Seat {
        chair: chairs[at],
        x: distance * spot.angle.sin(),
        y: -distance * spot.angle.cos(),
      })
    }

    row += rows
  }

  Seating { seats, radius: row }
}

fn chairs_of(plan: Plan, family: Family) -> List<Chair> {
  plan.instruments.filter(one => one.family == family).flat_map(one => {
    List.filled_by(hired(plan.cues, one.id), at => Chair {
      instrument: one.id,
      family,
      number: at + 1,
    })
  })
}

// A row's radius is its number, so half a circle has room for about three chairs for each.
fn capacity(first_row: Int, rows: Int) -> Int { 3 * (rows * first_row + rows * (rows - 1) / 2) }

fn rows_needed(chairs: Int, first_row: Int) -> Int {
  var rows = 0
  while capacity(first_row, rows) < chairs { rows += 1 }
  rows
}

// Shares the chairs among the rows by their length, and lists them from left to right.
fn spots(chairs: Int, first_row: Int, rows: Int) -> List<Spot> {
  var found = List<Spot>()
  for done in 0..rows {
    row = first_row + done
    count = chairs * capacity(first_row, done + 1) / capacity(first_row, rows) - found.size
    step = min(half_turn / F64(max(1, count - 1)), widest_spacing / F64(row))
    for at in 0..count {
      found.push(Spot { row, angle: step * (F64(at) - F64(count - 1) / 2.0) })
    }
  }

  found.sort_with((a, b) => a.angle < b.angle)
  found
}
