import test_tabs { BrowserTab, css, in_row }
import time { Date }
import ../pages {
  choose_sheet, cues_placed, figures, open_with, paste_sheet, salt_road, saved_in,
  show_hidden_suggestions, titles_in, total, two_days,
}
import ../rules/fixtures { march }
import ../rules/orchestra { Standard }
import ../rules/score { Cue }

with test_tabs

test "an import says what it will do, and is one step for Undo" {
  tab = open_with(two_days())
  tab.click("Cues")
  tab.click("Import a cue sheet")
  expect tab.is_disabled("Import")
  tab.paste("Cue sheet", "Title\tMinutes\tHorn\tDuduk\nCue 4\t5\t1\nChase\t20\t2\t1\nHush\t5")
  expect tab.texts(css("dialog .alert"))[0] == "This adds 2 cues and updates 1."
  expect tab.has_text(css("dialog .warning"), "It leaves out Duduk.")
  tab.click("Import")
  expect (total(tab), cues_placed(tab)) == ("$2,940.00", "5 of 8")
  tab.click("Undo")
  expect cues_placed(tab) == "5 of 6"
}

test "a sheet with a mistake can't be imported" {
  tab = open_with(two_days())
  paste_sheet(tab, "Title,Minutes\nChase,20\nHush,soon")
  expect tab.is_visible("Row 3: “soon” isn't a whole number of minutes.")
    and tab.is_disabled("Import")
}

test "the sheet that's downloaded can be chosen as a file" {
  tab = open_with(two_days())
  tab.click("Cues")
  tab.click("Download the cue sheet")
  sheet = tab.downloads()[0].text()
  expect sheet.lines()[1] == ",Cue 1,40,2027-03-01,4,2"
  tab.click("Import a cue sheet")
  choose_sheet(tab, tab.downloads()[0].body)
  expect tab.texts(css("dialog .alert")) == ["This adds 0 cues and updates 6."]
}

test "a sheet with no Number column updates a numbered cue by its title" {
  tab = open_with(salt_road())
  paste_sheet(tab, "Title,Minutes\nMain Title,35")
  expect tab.texts(css("dialog .alert")) == ["This adds 0 cues and updates 1."]
  tab.click("Import")
  expect saved_in(tab).cues[0] == Cue { ..salt_road().cues[0], slate: "1m1", minutes: 35 }
  tab.click("Sessions")
  expect titles_in(tab, "Orchestra")[0] == "Main Title" and total(tab) == "$72,949.89"
}

test "a sheet with no Number column is refused if two cues have a row's title" {
  var plan = salt_road()
  plan.save_cue(Cue { id: plan.unused_id(), slate: "1m1a", title: "Main Title", minutes: 15 })
  tab = open_with(plan)
  paste_sheet(tab, "Title,Minutes\nMain Title,35")
  expect tab.texts(css("dialog .alert"))
    == ["Row 2: More than one cue could be Main Title. Add a Number column to say which."]
  expect tab.is_disabled("Import")
}

const dated = "Number,Title,Minutes,Parts ready\n"

fn slated(tab: BrowserTab, slate: Str) -> Cue {
  saved_in(tab).cues.first_where(it => it.slate == slate) else panic("a cue has that number")
}

fn parts_date(tab: BrowserTab, slate: Str) -> Date? { slated(tab, slate).parts_ready }

fn is_undecided(tab: BrowserTab) -> Bool {
  not tab.is_checked("Day first")
    and not tab.is_checked("Month first")
    and tab.is_disabled("Import")
}

test "a date with slashes is read in the order that she chooses, and not before she has" {
  (order, spelled, date, is_late) = each(
    ("Month first", "March 12, 2027", "2027-03-12", false),
    ("Day first", "December 3, 2027", "2027-12-03", true),
  )
  tab = open_with(salt_road())
  paste_sheet(tab, dated + "1m1,Main Title,30,3/12/2027")
  expect is_undecided(tab)
  tab.click(order)
  expect tab.texts(css("dialog .alert"))
    == ["This adds 0 cues and updates 1.", "“3/12/2027” will be read as {spelled}."]
  tab.click("Import")
  expect parts_date(tab, "1m1") == Date.parse(date)
  tab.click("Sessions")
  show_hidden_suggestions(tab)
  expect tab.is_visible("1m1 Main Title won't have its parts in time") == is_late
}

test "a date that doesn't exist in the chosen order refuses the sheet" {
  tab = open_with(salt_road())
  paste_sheet(tab, dated + "1m1,Main Title,30,2027-03-10\n1m4,Leaving Harbor,20,14.3.27")
  tab.click("Month first")
  expect tab.texts(css("dialog .alert")) == ["Row 3: “14.3.27” isn't a date with its month first."]
  expect tab.is_disabled("Import") and saved_in(tab) == salt_road()
  tab.click("Day first")
  expect tab.is_visible("“14.3.27” will be read as March 14, 2027.")
  tab.click("Import")
  expect (parts_date(tab, "1m1"), parts_date(tab, "1m4")) == (some(march(10)), some(march(14)))
}

test "the order isn't remembered for another sheet" {
  sheet = "Title,Minutes,Parts ready\nCue 1,5,3/4/27"
  tab = open_with(two_days())
  paste_sheet(tab, sheet)
  tab.click("Day first")
  match each("Import", "Cancel", "paste", "type", "file") {
    "paste" => tab.paste("Cue sheet", "\nCue 2,5,3/5/27")
    "type" => tab.type("Cue sheet", sheet)
    "file" => choose_sheet(tab, sheet.bytes)
    button => {
      tab.click(button)
      paste_sheet(tab, sheet)
    }
  }

  expect is_undecided(tab)
}

test "the order stays while a row is corrected, and the first short date is the one spelled out" {
  tab = open_with(two_days())
  paste_sheet(tab, "Title,Parts ready,Minutes\nA,3/4/27,5\nB,5/6/27,")
  tab.click("Day first")
  expect tab.is_disabled("Import")
  tab.press_in("Cue sheet", "5")
  expect tab.is_checked("Day first") and tab.is_visible("“3/4/27” will be read as April 3, 2027.")
}

test "plain dates bring no question" {
  tab = open_with(salt_road())
  paste_sheet(tab, dated + "1m1,Main Title,30,2027-03-10")
  expect not tab.is_visible("Day first") and tab.is_enabled("Import")
}

test "a copyist's delay replaces a cue's date, so it's offered no session that's too soon" {
  tab = open_with(salt_road())
  paste_sheet(tab, dated + "2m3,A Sail!,6,2027-03-19")
  expect parts_date(tab, "2m3") == march(12)
  tab.click("Import")
  expect parts_date(tab, "2m3") == march(19)
  tab.click("Sessions")
  show_hidden_suggestions(tab)
  expect titles_in(tab, "Strings").has("A Sail!")
  for headline in ["won't have its parts in time", "brings in the whole brass section"] {
    expect tab.is_visible("2m3 A Sail! {headline}")
    expect tab.count(in_row("2m3 A Sail! {headline}", css("button"))) == 0
  }
}

test "players who are cut with a 0 aren't hired" {
  tab = open_with(salt_road())
  paste_sheet(tab, "Number,Title,Minutes,Singer\n4m5,Voices in the Dunes,8,0")
  tab.click("Import")
  expect slated(tab, "4m5").needs.keys() == [Standard.piano.id()]
  expect figures(tab)[..2] == ["$68,568.33", "161"]
}

// A sheet of three delayed cues, with these notes.
fn delays(notes: [Str; 3]) -> Text {
  [
    "Number\tTitle\tMinutes\tParts ready\tNotes",
    "1m1\tMain Title\t30\t2027-03-22\t{notes[0]}",
    "1m4\tLeaving Harbor\t20\t2027-03-22\t{notes[1]}",
    "2m3\tA Sail!\t6\t2027-03-22\t{notes[2]}",
  ].join("\n")
}

test "a sheet with ditto marks is refused, pasted or from a file, and the first is named" {
  sheet = delays(["copyist ill", `"`, `"`]).replace("\t", each("\t", ","))
  is_file = each(false, true)
  tab = open_with(salt_road())
  paste_sheet(tab, if is_file { "" } else { sheet })
  if is_file { choose_sheet(tab, sheet.bytes) }
  expect tab.texts(css("dialog .alert"))
    == [`Row 3: It has a ditto mark ("). Write out what that stands for.`]
  expect tab.is_disabled("Import") and saved_in(tab) == salt_road()
}

test "a quoted note of two lines loses no row" {
  tab = open_with(salt_road())
  paste_sheet(tab, delays(["\"copyist ill\nback on Monday\"", "", ""]))
  expect tab.texts(css("dialog .alert")) == [
    "This adds 0 cues and updates 3.",
    "It leaves out Notes. To use a column of players, first add its instrument under Rates & rules.",
  ]
  tab.click("Import")
  expect ["1m1", "1m4", "2m3"].all(slate => parts_date(tab, slate) == march(22))
  tab.click("Sessions")
  show_hidden_suggestions(tab)
  for name in ["1m1 Main Title", "1m4 Leaving Harbor", "2m3 A Sail!"] {
    expect tab.is_visible("{name} won't have its parts in time")
    expect not tab.texts(css(".suggestion:has(button)")).any(card => card.contains(name))
  }
}

test "if a stray quote runs rows together, she's told" {
  tab = open_with(salt_road())
  paste_sheet(tab, delays(["copyist ill", `"as above`, `"`]))
  expect tab.texts(css("dialog .alert"))[..2] == [
    "This adds 0 cues and updates 2.",
    "In row 3, all that's between two quotes is read as one cell. If it's meant as several cells or rows, take out the quotes.",
  ]
}

test "a sheet with anything under a blank heading is refused, and the column is named" {
  (sheet, why) = each(
    (
      "Number\tTitle\tMinutes\tViolin\t\tViola\n6m5\tInes Comes Home\t15\t8\t6\t6",
      "Column 5 has no heading, but has “6” in it. Give it a heading, or clear it.",
    ),
    (
      "\tTitle\tMinutes\tHorn\n7m1\tMain Title\t5\t2\n7m2\tEpilogue\t10\t4",
      "Column 1 has no heading, but has “7m1” in it. Give it a heading, or clear it.",
    ),
  )
  tab = open_with(salt_road())
  paste_sheet(tab, sheet)
  expect tab.texts(css("dialog .alert")) == [why]
  expect tab.is_disabled("Import") and saved_in(tab) == salt_road()
}

test "a column that's blank all the way down is ignored" {
  tab = open_with(salt_road())
  paste_sheet(tab, "Number\tTitle\tMinutes\t\tViola\t\n6m5\tInes Comes Home\t15\t\t4\t")
  expect tab.texts(css("dialog .alert")) == ["This adds 0 cues and updates 1."]
  tab.click("Import")
  expect slated(tab, "6m5").need(Standard.viola.id()) == 4
}

test "a sheet may have semicolons, Slate for Number, and an instrument in the plural" {
  tab = open_with(salt_road())
  expect figures(tab)[..2] == ["$72,024.33", "173"]
  paste_sheet(tab, "Slate;Title;Minutes;Basses\n1m1;Main Title;30;5")
  expect tab.texts(css("dialog .alert")) == ["This adds 0 cues and updates 1."]
  tab.click("Import")
  expect slated(tab, "1m1").need(Standard.bass.id()) == 5
  expect figures(tab)[..2] == ["$72,701.73", "175"]
}

test "a row that stops short blanks its last columns with no warning, and leaves the rest" {
  tab = open_with(salt_road())
  paste_sheet(tab, "Number,Title,Minutes,Parts ready,Horn\n2m3,A Sail!,6")
  expect tab.texts(css("dialog .alert")) == ["This adds 0 cues and updates 1."]
  tab.click("Import")
  updated = slated(tab, "2m3")
  expect saved_in(tab).session(updated.session)?.name == "Strings" and updated.parts_ready is none
  expect (updated.need(Standard.trumpet.id()), updated.need(Standard.horn.id())) == (3, 0)
  expect figures(tab)[..2] == ["$70,527.33", "169"]
}

test "a file that isn't UTF-8 is refused" {
  tab = open_with(salt_road())
  paste_sheet(tab, "")
  choose_sheet(tab, [0xFF, 0xFE, 0x54, 0x00])
  expect tab.texts(css("dialog .alert")) == ["That file isn't UTF-8 text. Save it as CSV UTF-8."]
  expect tab.is_disabled("Import") and saved_in(tab) == salt_road()
}
