import ../cue_sheet { doubled_trio, empty, first_short_date, read, reason }
import ../fixtures {
  Placed, Sketch, alphorn, cue, doubled, horn, plan_of, three_days, tuba, violin,
}

test "a blank date takes away the one that a cue had" {
  sheet = read(plan_of([], [cue(1, 10)]), "Title,Minutes,Parts ready\nCue 1,10,")
  expect sheet.plan.cues.map(it => it.parts_ready) == [none]
}

// One of the ways in which a spreadsheet may write a date.
data Style { has_dots: Bool, pads_day: Bool, pads_month: Bool, has_century: Bool }

fn styled(date: Date, order: DateOrder, style: Style) -> Text {
  day = Int(date.day).zero_pad(if style.pads_day { 2 } else { 1 })
  month = Int(date.month).zero_pad(if style.pads_month { 2 } else { 1 })
  year = Int(date.year).zero_pad(4)
  written_year = if year.starts_with("20") and not style.has_century { year[2..] } else { year[..] }
  (first, second) = if order == :day_first { (day, month) } else { (month, day) }
  mark = if style.has_dots { "." } else { "/" }
  "{first}{mark}{second}{mark}{written_year}"
}

// These go from 1999 to 2101, and so past each end of the years that two digits can give.
type DaysOn = Int where 0 <= it <= 37_500

fn day_at(days: DaysOn) -> Date {
  Date.of(1999, 1, 1)?.plus_days(days) else panic("the calendar doesn't end this soon")
}

test "any date is read as it was meant once the order is given, and the order is never guessed" (
  cells: [(DaysOn, Style?); 3],
  order: DateOrder,
) {
  var text = "Title,Minutes,Parts ready"
  for at, (days, style) in cells {
    text.add(
      "\nCue {at},5,{style.map(it => styled(day_at(days), order, it)) else "{day_at(days)}"}"
    )
  }

  expect read(empty, text, order: order).plan.cues.map(it => it.parts_ready)
    == cells.map(((days, _)) => some(day_at(days)))
  expect (reason(text) == "It was read.") == cells.all(((_, style)) => style is none)
  expect first_short_date(empty, text)?.date(order)
    == cells.first_where(((_, style)) => style is not none).map(((days, _)) => day_at(days))
}

test "a date in any other form is refused, and brings no question" {
  cell = each(
    "3/12",
    "3/12/",
    "/12/27",
    "3/12/7",
    "3/12/027",
    "3/12/20271",
    "003/12/27",
    "3/012/27",
    "3/12.27",
    "3.12/27",
    "3-12-27",
    "2027/03/12",
    "3/12/27/1",
    "+3/12/27",
    "3/12/-1",
    "3/ 1/27",
  )
  text = "Title,Minutes,Parts ready\nA,5,{cell}"
  expect first_short_date(empty, text) is none
  expect read(empty, text, order: each(DateOrder.all)) fails Unreadable {
    reason: "Row 2: “{cell}” isn't a date such as 2027-03-15.",
  }
}

test "a date that doesn't exist is refused, and isn't tried in the other order" {
  cell = each("3/14/27", "29/2/27", "31.4.2027", "0/3/27", "3/0/27")
  expect read(
    empty,
    "Title,Minutes,Parts ready\nA,5,1/2/27\nB,5,{cell}",
    order: :day_first,
  ) fails Unreadable { reason: "Row 3: “{cell}” isn't a date with its day first." }
}

test "only the column for parts can bring the question of the order" {
  text = "Number,Title,Minutes,Notes,Parts ready\n1.2.27,3/4/27,5,5/6/27,2027-03-12"
  expect first_short_date(empty, text) is none and read(empty, text).added == 1
}

// What a row says, and how it writes that.
data Said { sketch: Sketch, ready: DaysOn?, style: Style?, writes_zero: Bool }

// Title and Minutes are always there.
data Headings { number: Bool, parts: Bool, horn: Bool, violin: Bool, is_reversed: Bool }

fn line_of(cells: [Text; 6], headings: Headings) -> Text {
  shown = [headings.number, true, true, headings.parts, headings.horn, headings.violin]
  var kept = List<Text>()
  for at, cell in cells {
    if shown[at] { kept.push(cell) }
  }

  (if headings.is_reversed { kept.reversed() } else { kept }).join(",") + "\n"
}

// The first four rows are about the plan's four cues, and the others are about new ones.
test "each cue has what its row says in every column, and the others are untouched" (
  placed: [Placed; 4],
  rows: [Said?; 6],
  headings: Headings,
  order: DateOrder,
) {
  var plan = three_days(placed, false)
  for one in copy plan.cues { plan.save_cue(Cue { ..one, slate: "1m{one.id}" }) }
  var text = line_of(["Number", "Title", "Minutes", "Parts ready", "Horn", "Violin"], headings)
  var expected = copy plan.cues
  for at, row in rows {
    said = row else continue
    var meant = plan.cues.get(at) else Cue { id: 100 + expected.size, title: "", minutes: 1 }
    (slate, title) = ("1M{100 + at}", "{if headings.number { "Take" } else { "CUE" }} {100 + at}")
    (meant.title, meant.minutes) = (title, said.sketch.minutes)
    if headings.number { meant.slate = slate }
    date = said.ready.map(days => day_at(days))
    if headings.parts { meant.parts_ready = date }
    var counts = List<Text>()
    for (id, count, is_shown) in [
      (horn.id, said.sketch.horns, headings.horn),
      (violin.id, said.sketch.violins, headings.violin),
    ] {
      counts.push(if count > 0 or said.writes_zero { "{count}" } else { "" })
      if is_shown { meant.needs.retain((other, _) => other != id) }
      if is_shown and count > 0 { meant.needs[id] = count }
    }

    ready = date.map(day => said.style.map(it => styled(day, order, it)) else "{day}") else ""
    text.add(line_of([slate, title, "{meant.minutes}", ready, counts[0], counts[1]], headings))
    if at < plan.cues.size { expected[at] = meant } else { expected.push(meant) }
  }

  expect read(plan, text, order: order).plan.cues == expected
}

test "an instrument is taken out of a cue however its zero is written" {
  zero = each("", "0", "00", "+0", "-0")
  sheet = read(plan_of([], [cue(1, 10, horns: 4)]), "Title,Minutes,Horn\nCue 1,10,{zero}")
  expect sheet.plan.cues == [cue(1, 10)]
}

test "a double's cell replaces its chairs, and a double that has no column is left alone" {
  (cell, listed) = each<(Str, List<Int>)>(("2  1", [1, 2]), ("", []), ("0", []))
  sheet = read(
    doubled_trio(),
    "Title,Minutes,HORN/wagner tuba,Horn/Shofar,Violin/Alphorn\nCue 1,10,{cell},9,x",
  )
  expect sheet.plan.cues
    == [doubled(doubled(cue(1, 10, horns: 3, violins: 2), tuba, listed), alphorn, [1])]
  expect sheet.ignored_columns == ["Horn/Shofar", "Violin/Alphorn"]
}

test "a double that can't be read, or is left on a chair that's unused, refuses the sheet" {
  (text, why) = each(
    (
      "Horn/Alphorn\nA,5\nCue 1,5,1 1",
      "Row 3: “1 1” isn't a list of distinct chairs, such as 1 2.",
    ),
    (
      "Horn/Alphorn\nCue 1,5,1 201",
      "Row 2: Horn/Alphorn is on chair 201, which the cue doesn't use.",
    ),
    ("Horn/Alphorn\nNew,5,1", "Row 2: Horn/Alphorn is on chair 1, which the cue doesn't use."),
    ("Horn\nCue 1,5,2", "Row 2: Horn/Wagner tuba is on chair 3, which the cue doesn't use."),
    ("Horn\nCue 1,5,", "Row 2: Horn/Wagner tuba is on chair 2, which the cue doesn't use."),
    ("Horn/Alphorn,horn/alphorn\n", "There's more than one column for horn/alphorn."),
  )
  expect read(doubled_trio(), "Title,Minutes,{text}") fails Unreadable { reason: why }
}

test "no text in a double's cell makes the reader panic" (text: Text) {
  sheet = read(doubled_trio(), "Title,Minutes,Horn/Alphorn\nCue 1,10," + text) catch _ { return }
  expect sheet.plan.cues[0].chairs_on(horn.id, tuba.id) == [2, 3]
}
