import ../cue_sheet { empty, read, reason }
import ../fixtures { horn }

test "no text makes the reader panic" (text: Text) { _ = reason("Title,Minutes,Horn\n" + text) }

test "a comma in a title doesn't shift the row's figures into the wrong columns" {
  expect reason("Title,Minutes,Horn\nChase, 2,20,4")
    == "Row 2: It has more cells than there are headings. Put quotes round a title that has a comma."
}

test "a pasted title may have quotation marks" {
  title = each(`Source: "Moon River"`, `"Moon River" on the radio`, `12" Single`)
  expect read(empty, "Title\tMinutes\n{title}\t5").plan.cues.map(it => it.title) == [title]
}

test "a file from Excel for Mac, whose lines end in CR, is read" {
  expect read(empty, "Title,Minutes\rChase,5\rHush,6").added == 2
}

test "a mistake's row is counted with the blank lines above it" {
  expect reason("Title,Minutes\nA,5\n\n\nB,x") == "Row 5: “x” isn't a whole number of minutes."
}

table Piece | written: Str {
  word      | "Chase"
  number    | " 2"
  comma     | ","
  semicolon | ";"
  inches    | ` 12"`
  song      | ` "Moon River"`
}

table Ending | written: Str {
  lf         | "\n"
  crlf       | "\r\n"
  cr         | "\r"
}

test "a sheet with no quoting gives the cues that were meant, or else is refused" (
  pieces: [[Piece; 3]; 2],
  ending: Ending,
) {
  separator = each("\t", ",", ";")
  titles = List.filled_by(2, at => "Cue {at}{pieces[at].map(it => Text(it.written)).join("")}")
  lines = ["Title|Minutes|Horn", "{titles[0]}|20|4", "{titles[1]}|5|1"]
  text = lines.join(ending.written).replace("|", separator)
  sheet = read(empty, text) catch _ {
    // Rows that are pasted from a spreadsheet have tabs, and are always read.
    expect separator != "\t" and titles.any(it => it.contains(separator) or it.contains(`"`))
    return
  }

  expect sheet.plan.cues.map(it => (it.title, it.minutes, it.need(horn.id)))
    == [(titles[0], 20, 4), (titles[1], 5, 1)]
}

// A note, as it stands in the sheet's text. A bar stands for the separator.
table Note   | written: Str {
  word       | "ill"
  ditto      | `"`
  padded     | ` " `
  trailing   | `" `
  two_lines  | "\"ill|\nback on \"\"Monday\"\"\""
  line_ended | "\"ill\n\""
  split      | `"|or so"`
  quoted     | `""""`
}

fn Note.is_ditto(self) -> Bool { self is :ditto | :padded | :trailing }

// Each row has a note first, in the middle and last, and may come after a blank line.
test "a sheet gives every row's cue, unless it has a ditto mark, and then the first is named" (
  rows: [([Note?; 3], Bool); 3],
  ending: Ending,
) {
  separator = each("\t", ",", ";")
  var lines: List<Text> = ["Reel|Title|Notes|Minutes|Horn|More"], first_ditto: Int? = none
  for at, (notes, is_after_gap) in rows {
    if is_after_gap { lines.push("") }
    cells = notes.map(note => Text(note?.written else ""))
    lines.push("{cells[0]}|Cue {at}|{cells[1]}|{10 + at}|{1 + at}|{cells[2]}")
    if first_ditto is none and notes.any(note => note?.is_ditto() == true) {
      first_ditto = lines.size
    }
  }

  text = lines.join(ending.written).replace("|", separator)
  if first_ditto is some(row) {
    expect reason(text).starts_with("Row {row}: ") and reason(text).contains("ditto mark")
  } else {
    expect read(empty, text).plan.cues.map(it => (it.title, it.minutes, it.need(horn.id)))
      == [("Cue 0", 10, 1), ("Cue 1", 11, 2), ("Cue 2", 12, 3)]
  }
}

table Stray | written: Str {
  opening   | `"ill`
  closing   | `12"`
  inside    | `12" single`
  ditto     | `"`
}

test "wherever stray quotes are, no row or cell is lost without a refusal or a warning" (
  rows: [[Stray?; 2]; 3],
  ending: Ending,
) {
  separator = each("\t", ",", ";")
  var lines: List<Text> = ["Title|Minutes|Notes|Horn|More"]
  for at, notes in rows {
    lines.push("Cue {at}|5|{notes[0]?.written else ""}|{1 + at}|{notes[1]?.written else ""}")
  }

  sheet = read(empty, lines.join(ending.written).replace("|", separator)) catch _ { return }
  is_whole = sheet.plan.cues.map(it => it.need(horn.id)) == [1, 2, 3]
  expect sheet.doubtful_rows.is_empty() == is_whole
}

test "a ditto mark among the headings is refused, though their row can't be seen to be short" {
  expect reason("Title,Minutes,\",Horn,\"\nChase,5,x")
    == `Row 1: It has a ditto mark ("). Write out what that stands for.`
}

test "a quoted heading that has the separator brings no warning of stray quotes" {
  expect read(empty, "Title,Minutes,\"Violin, solo\"\nChase,5,1").doubtful_rows == []
}
