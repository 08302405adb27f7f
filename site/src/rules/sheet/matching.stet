// Finds the cue that a row is about. It's proved that the row could mean no other, and that none is
// found only if the row is new. Which numbers and titles count as the same is only tested.
import unicode
import ../score { Cue }
import ./columns { Column, cell_under }
import ./rows { Unreadable }

spec fn is_about(cells: [Text], columns: [Column], cue: Cue) -> Bool {
  if not columns.has(:number) { return has_title_of(cells, columns, cue) }
  identity(cue.slate, cue.title)
    == identity(cell_under(:number, columns, cells), cell_under(:title, columns, cells))
}

spec fn has_title_of(cells: [Text], columns: [Column], cue: Cue) -> Bool {
  unicode.name_key(cue.title) == unicode.name_key(cell_under(:title, columns, cells))
}

// The row can only mean this cue. If it's about others too, only this one has its title.
pub spec fn singles_out(cells: [Text], columns: [Column], cue: Cue, among: [Cue]) -> Bool {
  is_about(cells, columns, cue) and every other in among {
    other.id == cue.id
      or not is_about(cells, columns, other)
      or (has_title_of(cells, columns, cue) and not has_title_of(cells, columns, other))
  }
}

pub spec fn is_new(cells: [Text], columns: [Column], among: [Cue]) -> Bool {
  every cue in among { not is_about(cells, columns, cue) }
}

// A cue is known by its number, or if it has none, by its title.
pub fn identity(slate: Str, title: Str) -> (Text, Text) {
  (unicode.name_key(slate), if slate.is_empty() { unicode.name_key(title) } else { "" })
}

// Returns the position of the row's cue, or none if the row is about a new one.
pub fn find_cue(cues: [Cue], columns: [Column], cells: [Text]) -> Size? {
  claim if succeeds and result is some(at) {
    at < cues.size and singles_out(cells, columns, cues[at], cues)
  }

  claim if succeeds { (result is none) == is_new(cells, columns, cues) }

  (slate, title) = (cell_under(:number, columns, cells), cell_under(:title, columns, cells))
  (name, has_numbers) = (identity(slate, title), columns.has(:number))

  // To a sheet with no Number column, no cue has a number.
  is_named = cues.map(cue => identity(if has_numbers { cue.slate } else { "" }, cue.title) == name)
  if not is_named.has(true) { return none }
  if find_only(is_named) is some(at) { return at }

  // Versions of a cue may share its number, and are then told apart by their titles.
  key = unicode.name_key(title)
  is_titled =
    List.filled_by(cues.size, at => is_named[at] and unicode.name_key(cues[at].title) == key)
  if find_only(is_titled) is some(at) { return at }

  is_any_numbered = cues.any(cue => unicode.name_key(cue.title) == key and not cue.slate.is_empty())
  fail unclear("{slate} {title}".trim(), is_any_numbered and not has_numbers)
}

fn unclear(name: Str, would_a_column_help: Bool) -> Unreadable {
  remedy = if would_a_column_help {
    "Add a Number column to say which."
  } else {
    "Give each its own number first."
  }

  Unreadable { reason: "More than one cue could be {name}. {remedy}" }
}

// Returns none unless just one is true.
fn find_only(fits: [Bool]) -> Size? {
  first = fits.find(true)
  if first == fits.find_last_where(it => it) { first } else { none }
}
