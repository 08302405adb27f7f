// Splits a sheet's text into rows and cells. This is only tested.
//
// The reader takes all that's between two quotes for one cell, as it must for a quoted note. So a
// quote that wasn't meant that way swallows the cells after it, and even whole rows. Two rules look
// for that: a ditto mark refuses the sheet, and stray quotes bring a warning.
import csv
import unicode

// Why a sheet is refused, in the words that she sees.
pub data Unreadable { reason: Text }

// `number` is what a spreadsheet shows beside the row. It's doubtful if it may have stray quotes.
pub data Row { number: Int, cells: List<Text>, is_doubtful: Bool }

pub fn Row.is_blank(self) -> Bool { @cells.all(cell => cell.is_blank()) }

// This is blank if the row ends before it.
pub fn cell_at(at: Int, cells: [Text]) -> Text { plain(cells.get(at) else "") }

pub fn plain(cell: Str) -> Text { unicode.trim(csv.unescape_formula(cell)) }

// The first row has the headings.
pub fn split_rows(text: Str) -> List<Row> {
  separator = csv.guess_separator(text)

  // A spreadsheet copies its rows with tabs between the cells, and leaves their quotes as they are.
  quotes: csv.QuoteMode = if separator == '\t' { :allow_stray } else { :strict }
  repaired = csv.repair(text, separator, csv.Leniency { quotes })
  var reader = csv.reader(repaired, separator), rows = List<Row>()
  while (reader.next() catch e { fail unsplit(reader.row_number, e) }) {
    (number, cells) = (reader.row_number, reader.row)
    is_short = rows.first() is some(headings) and cells.size < headings.cells.size

    // The headings are what the other rows are measured by, so nothing can show that they're short.
    // The rule for dittos assumes that they may be, or a mark among them would get through. The one
    // for stray quotes doesn't, or it would warn of any quoted heading such as "Violin, solo".
    if has_ditto(cells, separator, is_short or rows.is_empty()) {
      fail Unreadable {
        reason: "Row {number}: It has a ditto mark (\"). Write out what that stands for.",
      }
    }

    rows.push(Row { number, cells, is_doubtful: has_stray_quotes(cells, separator, is_short) })
  }

  rows
}

// A cell that has swallowed others has several lines, or else has left its row short.
fn may_have_swallowed(cell: Str, is_row_short: Bool) -> Bool {
  is_row_short or cell.has('\r') or cell.has('\n')
}

fn has_ditto(cells: [Text], separator: csv.Separator, is_short: Bool) -> Bool {
  cells.any(cell => may_have_swallowed(cell, is_short) and begins_at_ditto(cell, separator))
}

// The reader takes a ditto mark for an opening quote, and all that follows it, up to the next
// quote, for one cell. So that cell begins where the mark's own ends.
fn begins_at_ditto(cell: Str, separator: csv.Separator) -> Bool {
  end = cell.bytes.find_where(byte => byte == separator or byte is '\r' | '\n') else return false
  unicode.trim(cell[..end]) is "" | "\""
}

// The cells that two stray quotes have run together still have their separators between them.
fn has_stray_quotes(cells: [Text], separator: csv.Separator, is_short: Bool) -> Bool {
  cells.any(cell => may_have_swallowed(cell, is_short) and cell.has(separator))
}

// A ditto mark that has no other to pair with stops the reader.
fn unsplit(row: Int, error: csv.ParseError) -> Unreadable {
  if error.kind == :bare_cr { return Unreadable { reason: "{error}" } }
  Unreadable {
    reason: "Row {row}: It has a ditto mark or a stray quote (\"). Write out what a ditto stands for, and take out a stray one.",
  }
}
