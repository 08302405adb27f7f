// Cues as a spreadsheet has them: a row for each cue, and a column for each instrument.
import csv
import time { Date }
import unicode
import ./plan { Plan }
import ./score { Count, Cue, Instrument, max_players }
import ./terms { Length }

pub data Unreadable { reason: Text }

pub data Import { plan: Plan, added: Int = 0, updated: Int = 0, ignored_columns: List<Text> = [] }

type Column = number | title | minutes | parts_ready | players(Instrument) | ignored

pub fn write(plan: Plan) -> Text {
  instruments = plan.instruments_in_score_order()
  var out = csv.Writer.for_people(',')
  out.write_row(["Number", "Title", "Minutes", "Parts ready"] + instruments.map(one => one.name))
  for cue in plan.cues {
    ready = cue.parts_ready.map(day => "{day}") else ""
    counts = instruments.map(one => if cue.need(one.id) == 0 { "" } else { "{cue.need(one.id)}" })
    out.write_row([cue.slate, cue.title, "{cue.minutes}", ready] + counts)
  }

  out.take_text()
}

// A row updates the cue that has its number, or with no number, its title. That cue keeps its
// place, and whatever the sheet has no column for. Any other row adds a cue.
pub fn read(plan: Plan, text: Str) -> Import {
  rows = csv.rows(text, csv.guess_separator(text)) catch e { fail Unreadable { reason: "{e}" } }
  [headings, ..] = rows else fail Unreadable { reason: "The sheet is empty." }
  columns = read_headings(plan, headings)
  var sheet = Import { plan }, seen = Set<(Text, Text)>()
  for at, heading in headings {
    if columns[at] == :ignored and not heading.is_blank() {
      sheet.ignored_columns.push(heading.trim())
    }
  }

  for at, cells in rows {
    if at == 0 or cells.all(cell => cell.is_blank()) { continue }
    add_row(edit sheet, edit seen, columns, cells) catch e {
      fail Unreadable { reason: "Row {at + 1}: {e.reason}" }
    }
  }

  sheet
}

fn read_headings(plan: Plan, headings: [Text]) -> List<Column> {
  columns = headings.map(heading => column_for(plan, plain(heading)))
  if not (columns.has(:title) and columns.has(:minutes)) {
    fail Unreadable { reason: "The first row needs the headings Title and Minutes." }
  }

  for at, column in columns {
    if column != :ignored and columns[..at].has(column) {
      fail Unreadable { reason: "There's more than one column for {headings[at].trim()}." }
    }
  }

  columns
}

fn column_for(plan: Plan, heading: Str) -> Column {
  key = unicode.name_key(heading)
  match key {
    "number" | "slate" => return :number
    "title" => return :title
    "minutes" => return :minutes
    "parts ready" => return :parts_ready
    else => {}
  }

  for ending in ["", "s", "es"] {
    for one in plan.instruments {
      if unicode.name_key("{one.name}{ending}") == key { return :players(one) }
    }
  }

  :ignored
}

fn add_row(edit sheet: Import, edit seen: Set<(Text, Text)>, columns: [Column], cells: [Text]) {
  row = filled_in(Cue { id: sheet.plan.unused_id(), title: "", minutes: 1 }, columns, cells)
  if seen.has(identity(row)) { fail Unreadable { reason: "{row.name()} is listed twice." } }
  seen.add(identity(row))

  var cue = row
  if sheet.plan.cues.first_where(it => identity(it) == identity(row)) is some(known) {
    cue = filled_in(known, columns, cells)
    sheet.updated += 1
  } else {
    sheet.added += 1
  }

  sheet.plan.save_cue(cue) catch _ { panic("the columns are the plan's own instruments") }
}

fn identity(cue: Cue) -> (Text, Text) {
  (unicode.name_key(cue.slate), if cue.slate.is_empty() { unicode.name_key(cue.title) } else { "" })
}

fn filled_in(take start: Cue, columns: [Column], cells: [Text]) -> Cue {
  var cue = start
  for at, column in columns { fill(edit cue, column, plain(cells.get(at) else "")) }
  if cue.title.is_empty() { fail Unreadable { reason: "The cue has no title." } }
  cue
}

fn fill(edit cue: Cue, column: Column, cell: Str) {
  match column {
    :number => cue.slate = cell
    :title => cue.title = cell
    :minutes => cue.minutes =
      Length.of(cell.to_int() else 0) else fail misfit(cell, "a whole number of minutes")
    :parts_ready if cell.is_empty() => cue.parts_ready = none
    :parts_ready =>
      cue.parts_ready = some(Date.parse(cell) else fail misfit(cell, "a date such as 2027-03-15"))
    :players(one) if cell is "" | "0" => _ = cue.needs.swap_remove(one.id)
    :players(one) => cue.needs[one.id] = Count.of(cell.to_int() else -1)
      else fail misfit(cell, "a number of players up to {max_players}")
    :ignored => {}
  }
}

fn misfit(cell: Str, expected: Str) -> Unreadable {
  Unreadable { reason: "“{cell}” isn't {expected}." }
}

fn plain(cell: Str) -> Text { unicode.trim(csv.unescape_formula(cell)) }
