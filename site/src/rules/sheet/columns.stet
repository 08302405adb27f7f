// Recognizes a sheet's headings. Which column a heading means is only tested. What's proved is that
// no two columns fill in the same part of a cue, which the proofs about cells rely on.
import unicode
import ../plan { Plan }
import ../score { Double, Instrument }
import ./rows { Unreadable, cell_at, plain }

pub type Column =
  | number
  | title
  | minutes
  | parts_ready
  | players(Instrument)
  | double(Instrument, Double)
  | ignored

// This is blank if the sheet has no such column, or the row ends before it.
pub fn cell_under(column: Column, columns: [Column], cells: [Text]) -> Text {
  cell_at(columns.find(column) else return "", cells)
}

// No two columns fill in the same part of a cue.
pub spec fn are_distinct(columns: [Column]) -> Bool {
  every later in 0..columns.size {
    every earlier in 0..later { not overlap(columns[earlier], columns[later]) }
  }
}

spec fn overlap(a: Column, b: Column) -> Bool {
  if a is :players(one) and b is :players(other) {
    one.id == other.id
  } else if a is :double(one, first) and b is :double(other, second) {
    one.id == other.id and first.id == second.id
  } else {
    a == b and a != :ignored
  }
}

spec fn is_listed(column: Column, plan: Plan) -> Bool {
  match column {
    :players(one) => plan.instruments.has(one)
    :double(one, double) => plan.instruments.has(one) and one.doubles.has(double)
    else => true
  }
}

pub fn read_headings(plan: Plan, headings: [Text]) -> List<Column> {
  claim if succeeds { result.size == headings.size and are_distinct(result) }

  columns = headings.map(heading => column_for(plan, plain(heading)))
  if not (columns.has(:title) and columns.has(:minutes)) {
    fail Unreadable { reason: "The first row needs the headings Title and Minutes." }
  }

  // The plan lists nothing twice, so two columns can only overlap by being the same.
  prove every a in columns {
    every b in columns {
      if overlap(a, b) { a == b and a != :ignored }
    }
  }

  for at, column in columns {
    if column != :ignored and columns[..at].has(column) {
      fail Unreadable { reason: "There's more than one column for {headings[at].trim()}." }
    }
  }

  columns
}

fn column_for(plan: Plan, heading: Str) -> Column {
  claim if succeeds { is_listed(result, plan) }

  key = unicode.name_key(heading)
  match key {
    "number" | "slate" => return :number
    "title" => return :title
    "minutes" => return :minutes
    "parts ready" => return :parts_ready
    else => {}
  }

  for one in plan.instruments {
    double = one.doubles.first_where(it => unicode.name_key(one.heading(it)) == key) else continue
    if plan.instruments.any(other => other.id != one.id and has_heading(other, key)) {
      fail Unreadable {
        reason: "More than one instrument or double is called {heading}. Rename one first.",
      }
    }

    return :double(one, double)
  }

  for ending in ["", "s", "es"] {
    for one in plan.instruments {
      if unicode.name_key("{one.name}{ending}") == key { return :players(one) }
    }
  }

  :ignored
}

// An instrument's own name may have a slash, and so may be the heading of another's double.
fn has_heading(instrument: Instrument, key: Str) -> Bool {
  unicode.name_key(instrument.name) == key
    or instrument.doubles.any(double => unicode.name_key(instrument.heading(double)) == key)
}
