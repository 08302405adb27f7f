// Imports cues from a spreadsheet, which has a row for each cue, and a column for each instrument
// and double. The steps are in sheet/.
//
// Finding the `rows` and recognizing the `columns` are only tested. The proofs begin from those
// two, and cover the `unread` columns, `matching` each row to a cue and filling in its `cells`.
import ./chairs
import ./plan { Plan }
import ./score { Cue }
import ./sheet/cells { filled_in, has_row, keeps_the_rest }
import ./sheet/columns { Column, are_distinct, cell_under, read_headings }
import ./sheet/matching { find_cue, identity, is_new, singles_out }
import ./sheet/rows { Row, Unreadable, split_rows }
import ./sheet/unread { ignored_headings, is_accounted_for, refuse_cells_with_no_heading }
import ./short_date { DateOrder, ShortDate }

pub data Import {
  plan: Plan,
  added: Int = 0,
  updated: Int = 0,
  ignored_columns: List<Text> = [],
  // The rows in which two stray quotes may have run several cells or rows into one.
  doubtful_rows: List<Int> = [],
}

// What a row is about: the cue at a position in the plan, or a new one with this identity.
type Subject = known(Size) | new((Text, Text))

// The cue at this position is the one that the row updates, or else it's among those added.
spec fn is_place_for(cells: [Text], columns: [Column], at: Int, before: [Cue]) -> Bool {
  if 0 <= at < before.size {
    singles_out(cells, columns, before[at], before)
  } else {
    is_new(cells, columns, before)
  }
}

// No later row can change the cue at this position.
spec fn is_settled(at: Size, before: [Cue], seen: Set<Subject>) -> Bool {
  at >= before.size or seen.has(:known(at))
}

// The cues that were there come first and in the same order, and those that were added aren't
// placed, or given a date that the sheet hasn't.
spec fn grew_from(after: Plan, before: Plan, columns: [Column]) -> Bool {
  after.has_setting_of(before)
    and after.cues.size >= before.cues.size
    and (every at, was in before.cues { keeps_the_rest(after.cues[at], was, columns) })
    and every at in before.cues.size..after.cues.size {
      after.cues[at].session is none
        and (columns.has(:parts_ready) or after.cues[at].parts_ready is none)
    }
}

// A row updates the cue that has its number. It goes by the title if neither has a number, or the
// sheet has no column for one. That cue keeps its place, and whatever the sheet has no column for.
// Any other row adds a cue. A sheet that has a short date is refused unless its `order` is given.
pub fn read(plan: Plan, text: Str, order: DateOrder? = none) -> Import {
  spec table = split_rows(text)
  spec kinds = read_headings(plan, table[0].cells)
  claim if succeeds { grew_from(result.plan, plan, kinds) }
  claim if succeeds { result.plan.cues.size == plan.cues.size + result.added }

  // A cue is added for each row that's about none of the plan's, and for no other row.
  claim if succeeds {
    result.added
      == table[1..].count(row => not row.is_blank() and is_new(row.cells, kinds, plan.cues))
  }

  // Each row's cue ends up with what every cell of that row says.
  claim if succeeds {
    every row in table[1..] {
      row.is_blank() or any at, cue in result.plan.cues {
        is_place_for(row.cells, kinds, at, plan.cues) and has_row(cue, kinds, row.cells, order)
      }
    }
  }

  // No filled cell is dropped without her being told.
  claim if succeeds {
    every row in table[1..] {
      row.is_blank()
        or (row.cells.size <= table[0].cells.size
          and is_accounted_for(row.cells, table[0].cells, kinds, result.ignored_columns))
    }
  }

  // A cue is untouched unless a row is about it, and couldn't just as well be about another.
  claim if succeeds {
    every at, was in plan.cues {
      identical(result.plan.cues[at], was)
        or any row in table[1..] { singles_out(row.cells, kinds, was, plan.cues) }
    }
  }

  rows = split_rows(text)
  headings = rows.first()?.cells else fail Unreadable { reason: "The sheet is empty." }
  columns = read_headings(plan, headings)
  refuse_cells_with_no_heading(headings, columns, rows[1..])
  ignored_columns = ignored_headings(headings, columns)
  doubtful_rows = rows.filter(row => row.is_doubtful).map(row => row.number)
  var sheet = Import { plan: copy plan, ignored_columns, doubtful_rows }, seen = Set<Subject>()
  for at, row in rows {
    invariant sheet.added
      == rows[1..max(1, at)].count(it => not it.is_blank() and is_new(it.cells, columns, plan.cues))

    invariant every done in rows[1..max(1, at)] {
      done.is_blank() or any place, cue in sheet.plan.cues {
        is_place_for(done.cells, columns, place, plan.cues)
          and has_row(cue, columns, done.cells, order)
          and is_settled(place, plan.cues, seen)
      }
    }

    invariant every done in rows[1..max(1, at)] {
      done.is_blank() or done.cells.size <= columns.size
    }

    if at == 0 or row.is_blank() { continue }
    add_row(edit sheet, edit seen, plan, columns, row.cells, order) catch e {
      fail Unreadable { reason: "Row {row.number}: {e.reason}" }
    }
  }

  sheet
}

// If there's one, she has to be asked for the order. There's none in a sheet whose rows or headings
// can't be read, which `read` refuses anyway.
pub fn first_short_date(plan: Plan, text: Str) -> ShortDate? {
  rows = split_rows(text) catch _ { return none }
  columns = read_headings(plan, try rows.first()?.cells) catch _ { return none }
  rows.filter_map(row => short_date.parse(cell_under(:parts_ready, columns, row.cells))).first()
}

// A row is matched with the cues as they were `before` any row had changed them.
fn add_row(
  edit sheet: Import,
  edit seen: Set<Subject>,
  before: Plan,
  columns: [Column],
  cells: [Text],
  order: DateOrder?,
) {
  proved require before.cues.size <= sheet.plan.cues.size and are_distinct(columns)
  claim if succeeds { grew_from(sheet.plan, old sheet.plan, columns) }
  claim if succeeds {
    every at, was in before.cues {
      identical(sheet.plan.cues[at], (old sheet.plan.cues)[at])
        or singles_out(cells, columns, was, before.cues)
    }
  }

  claim if succeeds {
    sheet.plan.cues.size - sheet.added == old (sheet.plan.cues.size - sheet.added)
  }

  claim if succeeds {
    sheet.added == old sheet.added + if is_new(cells, columns, before.cues) { 1 } else { 0 }
  }

  // The row's values arrive, and those of the earlier rows stay.
  claim if succeeds {
    any at, cue in sheet.plan.cues {
      is_place_for(cells, columns, at, before.cues)
        and has_row(cue, columns, cells, order)
        and is_settled(at, before.cues, seen)
    }
  }

  claim if succeeds {
    every at, was in old sheet.plan.cues {
      if is_settled(at, before.cues, old seen) {
        identical(sheet.plan.cues[at], was) and is_settled(at, before.cues, seen)
      }
    }
  }

  if cells.size > columns.size {
    fail Unreadable {
      reason: "It has more cells than there are headings. Put quotes round a title that has a comma.",
    }
  }

  row = filled_in(Cue { id: sheet.plan.unused_id(), title: "", minutes: 1 }, columns, cells, order)
  found = find_cue(before.cues, columns, cells)
  subject: Subject = if found is some(at) {
    :known(at)
  } else {
    :new(identity(row.slate, row.title))
  }

  if seen.has(subject) { fail Unreadable { reason: "{row.name()} is listed twice." } }
  seen.add(subject)

  var cue = row
  if found is some(at) {
    cue = filled_in(sheet.plan.cues[at], columns, cells, order)
    sheet.updated += 1
  } else {
    sheet.added += 1
  }

  sheet.plan.save_cue(cue) catch e {
    :unused_chair(double, chair) =
      e else panic("the columns are the plan's own instruments and doubles")
    fail Unreadable { reason: chairs.unused(double, chair) }
  }

  // This is where the row's cue now is.
  spec place = found else sheet.plan.cues.size - 1
  prove identical(sheet.plan.cues[place], cue)
  prove has_row(sheet.plan.cues[place], columns, cells, order)
  prove is_place_for(cells, columns, place, before.cues) and is_settled(place, before.cues, seen)
}
