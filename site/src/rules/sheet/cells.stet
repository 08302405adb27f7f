// Fills in a cue from a row's cells. It's proved that the cue gets what each cell says, and keeps
// whatever the sheet has no column for.
import time { Date }
import ../chairs
import ../score { Count, Cue, Doubling, max_players }
import ../short_date { DateOrder }
import ../terms { Length }
import ./columns { Column, are_distinct }
import ./rows { Unreadable, cell_at }

// What no sheet changes in a cue, and what this one has no column for.
pub spec fn keeps_the_rest(now: Cue, was: Cue, columns: [Column]) -> Bool {
  (now.id, now.session, now.is_pinned) == (was.id, was.session, was.is_pinned)
    and (columns.has(:number) or now.slate == was.slate)
    and (columns.has(:parts_ready) or now.parts_ready == was.parts_ready)
    and (every id: Int {
      now.need(id) == was.need(id)
        or any column in columns { column is :players(one) and one.id == id }
    })
    and every it: Doubling {
      now.doublings.has(it) == was.doublings.has(it) or any column in columns {
        column is :double(one, double) and it.is_of(one.id, double.id)
      }
    }
}

spec fn spells(cell: Str, date: Date, order: DateOrder?) -> Bool {
  Date.parse(cell) == date
    or (short_date.parse(cell) is some(short) and short.year == date.year and match order {
      some(:day_first) => short.first == date.day and short.second == date.month
      some(:month_first) => short.first == date.month and short.second == date.day
      none => false
    })
}

spec fn has_cell(cue: Cue, column: Column, cell: Str, order: DateOrder?) -> Bool {
  match column {
    :number => cue.slate == cell
    :title => cue.title == cell
    :minutes => cell.to_int() == cue.minutes
    :parts_ready => match cue.parts_ready {
      some(date) => spells(cell, date, order)
      none => cell.is_empty()
    }
    :players(one) => match cue.needs.get(one.id) {
      some(count) => count > 0 and cell.to_int() == count
      none => cell.is_empty() or cell.to_int() == 0
    }
    :double(one, double) => chairs.parse(cell) is some(listed) and every it: Doubling {
      if it.is_of(one.id, double.id) { cue.doublings.has(it) == listed.has(it.chair) }
    }
    :ignored => true
  }
}

pub spec fn has_row(cue: Cue, columns: [Column], cells: [Text], order: DateOrder?) -> Bool {
  every at, column in columns { has_cell(cue, column, cell_at(at, cells), order) }
}

pub fn filled_in(take start: Cue, columns: [Column], cells: [Text], order: DateOrder?) -> Cue {
  proved require are_distinct(columns)
  claim if succeeds { keeps_the_rest(result, start, columns) }
  claim if succeeds { has_row(result, columns, cells, order) }

  var cue = start
  for at, column in columns {
    invariant keeps_the_rest(cue, old start, columns)
    invariant every done in 0..at { has_cell(cue, columns[done], cell_at(done, cells), order) }

    fill(edit cue, column, cell_at(at, cells), order)
  }

  if cue.title.is_empty() { fail Unreadable { reason: "The cue has no title." } }
  cue
}

fn fill(edit cue: Cue, column: Column, cell: Str, order: DateOrder?) {
  claim if succeeds { has_cell(cue, column, cell, order) }

  match column {
    :number => cue.slate = cell
    :title => cue.title = cell
    :minutes => cue.minutes =
      Length.of(cell.to_int() else 0) else fail misfit(cell, "a whole number of minutes")
    :parts_ready if cell.is_empty() => cue.parts_ready = none
    :parts_ready => cue.parts_ready = some(date_in(cell, order))
    :players(one) if cell.is_empty() or cell.to_int() == 0 => _ = cue.needs.swap_remove(one.id)
    :players(one) => cue.needs[one.id] = Count.of(cell.to_int() else -1)
      else fail misfit(cell, "a number of players up to {max_players}")
    :double(one, double) => cue.set_chairs(
      one.id,
      double.id,
      chairs.parse(cell) else fail misfit(cell, "a list of distinct chairs, such as 1 2"),
    )
    :ignored => {}
  }
}

fn date_in(cell: Str, order: DateOrder?) -> Date {
  if Date.parse(cell) is some(date) { return date }
  short = short_date.parse(cell) else fail misfit(cell, "a date such as 2027-03-15")
  chosen = order else fail Unreadable { reason: "Say whether “{cell}” has its day or month first." }
  short.date(chosen) else fail misfit(cell, "a date with its {chosen.leader} first")
}

fn misfit(cell: Str, expected: Str) -> Unreadable {
  Unreadable { reason: "“{cell}” isn't {expected}." }
}
