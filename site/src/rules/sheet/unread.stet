// The columns that an import doesn't read. It's proved that she's told of each that isn't empty.
import ./columns { Column }
import ./rows { Row, Unreadable, cell_at, plain }

// Each filled cell is in a column that's read, or under a heading that's named as `ignored`.
pub spec fn is_accounted_for(
  cells: [Text],
  headings: [Text],
  columns: [Column],
  ignored: [Text],
) -> Bool {
  every at, heading in headings {
    cell_at(at, cells).is_empty()
      or (at < columns.size and columns[at] != :ignored)
      or (not plain(heading).is_empty() and ignored.has(heading.trim()))
  }
}

// The headings of the columns that aren't read, for the preview to warn of.
pub fn ignored_headings(headings: [Text], columns: [Column]) -> List<Text> {
  proved require columns.size == headings.size
  claim every at, heading in headings {
    columns[at] != :ignored or plain(heading).is_empty() or result.has(heading.trim())
  }

  var names = List<Text>()
  for at, heading in headings {
    if columns[at] == :ignored and not plain(heading).is_empty() { names.push(heading.trim()) }
  }

  names
}

// She couldn't be warned of a column that has no heading, so that has to be blank all the way down.
pub fn refuse_cells_with_no_heading(headings: [Text], columns: [Column], rows: [Row]) {
  proved require columns.size == headings.size
  claim if succeeds {
    every at, heading in headings {
      columns[at] != :ignored
        or not plain(heading).is_empty()
        or every row in rows { cell_at(at, row.cells).is_empty() }
    }
  }

  for at, heading in headings {
    if columns[at] != :ignored or not plain(heading).is_empty() { continue }
    row = rows.first_where(it => not cell_at(at, it.cells).is_empty()) else continue
    fail Unreadable {
      reason: "Column {at + 1} has no heading, but has “{cell_at(at, row.cells)}” in it. Give it a heading, or clear it.",
    }
  }
}
