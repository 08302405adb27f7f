// What the example costs with premiums, doubling, cartage and on-costs, entered as she would.
import test_tabs { BrowserTab, css, in_row, open_tab, role }
import ./rules/terms { Money }
import ./pages {
  cost_of, edit_cue, edit_instrument, enter, figures, give, give_doubles, open_file, open_with,
  paid, paste_sheet, payroll, rows_of, sail, salt_road, saved_in, total,
}

with test_tabs

// This is the example as the page saved it before it knew of any extras.
const file_before_extras: [u8] = embed "plan_before_extras.json"

fn headings(tab: BrowserTab, session: Str) -> Text {
  tab.click(role(:tab, "Call lists"))
  tab.texts(css(`.call-list[aria-label="` + session + `"] thead th`)).join("|")
}

test "the first horn gets a premium in each session, and the other horns get none" {
  tab = open_with(salt_road())
  give(tab, "Horn", "Principal's premium", "25")
  expect ["Orchestra", "Strings", "Chamber", "Finale"].flat_map(it => paid(tab, it, "Principal"))
    == ["Horn 1 $128.65", "Horn 1 $93.57", "Horn 1 $105.26"]
  expect total(tab) == "$72,351.81"
  expect headings(tab, "Strings") == "Chair|Call|Release|Playing|Idle|Paid for|Fee|Principal|Total"
  expect headings(tab, "Chamber") == "Chair|Call|Release|Playing|Idle|Paid for|Fee"
}

test "the flutes' doubles are paid once a session, and all four extras then add up" {
  set_time_limit(120s)  // It takes some forty steps on a full score, in Chromium.
  tab = open_with(salt_road())
  give_doubles(tab, "Flute", ["Piccolo", "Alto flute"])
  for name in ["1m1 Main Title", "2m5 The Squall"] { edit_cue(tab, name, "Flute/Piccolo", "2") }
  expect paid(tab, "Orchestra", "Doubling") == ["Flute 2 $199.80"] and total(tab) == "$72,224.13"
  edit_cue(tab, "2m1 Open Water", "Flute/Alto flute", "1 2")
  expect paid(tab, "Orchestra", "Doubling") == ["Flute 1 $199.80", "Flute 2 $279.72"]
  expect figures(tab)[..2] == ["$72,503.85", "173"]

  give(tab, "Flute", "Principal's premium", "25")
  give(tab, "Flute", "Cartage", "12.00")
  enter(tab, "On-costs", "21.35")
  expect (cost_of(tab, "Orchestra"), total(tab)) == ("$29,474.08", "$87,192.53")
  expect headings(tab, "Orchestra")
    == "Chair|Doubles|Call|Release|Playing|Idle|Paid for|Fee|Principal|Doubling|Cartage|On-costs|Total"
  orchestra = ".call-list[aria-label=Orchestra]"
  expect rows_of(tab, orchestra)[..2] == [
    "Flute 1|Alto flute|09:00|12:15|2 h 30 min|15 min|3 h 15 min|$399.60|$99.90|$199.80|$12.00|$149.31|$860.61",
    "Flute 2|Piccolo, Alto flute|09:00|12:15|2 h 15 min|30 min|3 h 15 min|$399.60|$0.00|$279.72|$12.00|$145.04|$836.36",
  ]
  expect tab.texts(css("{orchestra} .totals dd")) == ["$27,880.33", "$1,593.75", "$29,474.08"]

  rows = payroll(tab)
  expect rows[2][7..].join("|") == "399.60|Piccolo, Alto flute|0.00|279.72|12.00|145.04|836.36"
  expect rows[1..].sum(row => Money.read(row[13]) else panic("that's no total")) == 87_192.53
}

test "the harp gets its cartage once on a day with two sessions, and twice once they're apart" {
  tab = open_with(salt_road())
  give(tab, "Harp", "Cartage", "150.00")
  expect (paid(tab, "Orchestra", "Cartage"), paid(tab, "Strings", "Cartage"))
    == (["Harp 1 $150.00"], [])
  expect total(tab) == "$72,174.33"

  tab.click(role(:tab, "Sessions"))
  tab.click("Edit 3m7 First Footprints")
  prices = tab.texts(css(".prospect"))
  expect (prices[0], prices[3]) == ("Adds $325.92", "Adds $573.75")
  tab.click("Cancel")

  tab.click("Edit Strings")
  tab.type("Date", "2027-03-17")
  tab.click("Save")
  expect ["Orchestra", "Strings"].all(it => paid(tab, it, "Cartage") == ["Harp 1 $150.00"])
  expect total(tab) == "$72,324.33"
}

test "a move doesn't save cartage that only shifts to a later session, even a locked one" {
  tab = open_with(salt_road())
  give(tab, "Tuba", "Cartage", "60.00")
  tab.click(role(:tab, "Sessions"))
  tab.click("Edit Orchestra")
  tab.type("Starts at", "19:00")
  tab.type("Room is free until", "23:00")
  if each(false, true) { tab.click("Lock it, so no suggestion changes it") }
  tab.click("Save")
  expect (cost_of(tab, "Strings"), total(tab)) == ("$16,292.37", "$72,144.33")

  expect tab.has_text(in_row(sail, css(".detail")), "Strings pays 11 players $4,176.75 ")
  expect tab.texts(in_row(sail, css("footer b"))) == ["Saves $4,116.75"]
  tab.click(in_row(sail, "Move to Finale"))
  expect cost_of(tab, "Orchestra") == "$24,029.45"
  expect paid(tab, "Orchestra", "Cartage") == ["Tuba 1 $60.00"]
}

fn open_with_flugelhorns() -> BrowserTab {
  tab = open_with(salt_road())
  give_doubles(tab, "Trumpet", ["Flugelhorn"])
  paste_sheet(tab, "Number,Title,Minutes,Trumpet/Flugelhorn\n2m3,A Sail!,6,1 2 3")
  tab.click("Import")
  tab
}

test "imported doubles are paid for, and importing the downloaded sheet changes nothing" {
  tab = open_with_flugelhorns()
  expect total(tab) == "$72,585.72"
  expect payroll(tab)
      .filter(row => not row[8].is_empty())
      .map(row => "{row[0]} {row[2]} {row[10]}")[1..]
    == ["Strings Trumpet 1 187.13", "Strings Trumpet 2 187.13", "Strings Trumpet 3 187.13"]
  tab.click(role(:tab, "Sessions"))
  expect tab.texts(in_row(sail, css("footer > *"))) == ["Saves $4,046.58", "Move to Finale"]

  before = saved_in(tab)
  tab.click(role(:tab, "Cues"))
  tab.click("Download the cue sheet")
  paste_sheet(tab, tab.downloads()[1].text())
  expect tab.texts(css("dialog .alert")) == ["This adds 0 cues and updates 40."]
  tab.click("Import")
  expect saved_in(tab) == before
}

test "no sheet, cue or instrument can leave the third trumpet's double behind" {
  tab = open_with_flugelhorns()
  before = saved_in(tab)
  problem = "Trumpet/Flugelhorn is on chair 3, which the cue doesn't use."
  paste_sheet(tab, "Number,Title,Minutes,Trumpet\n2m3,A Sail!,6,2")
  expect tab.is_visible("Row 2: {problem}") and tab.is_disabled("Import")
  tab.click("Cancel")

  edit_cue(tab, "2m3 A Sail!", "Trumpet", "2")
  expect tab.is_visible(problem)
  tab.click("Cancel")

  edit_instrument(tab, "Trumpet")
  tab.click("Remove Flugelhorn")
  expect tab.is_visible("Flugelhorn can't be removed, since it's played in 1 cue.")
  tab.click("Save")
  expect saved_in(tab) == before
}

test "a sheet can drop a chair and its double together, with their columns in either order" {
  tab = open_with_flugelhorns()
  (columns, cells) =
    each(("Trumpet,Trumpet/Flugelhorn", "2,1 2"), ("Trumpet/Flugelhorn,Trumpet", "1 2,2"))
  paste_sheet(tab, "Number,Title,Minutes,{columns}\n2m3,A Sail!,6,{cells}")
  tab.click("Import")
  expect total(tab) == "$72,024.34"
}

test "a file from before there were extras opens as the example does, and costs what it did" {
  tab = open_tab("/")
  open_file(tab, file_before_extras)
  expect saved_in(tab) == salt_road() and total(tab) == "$72,024.33"
  expect headings(tab, "Orchestra") == "Chair|Call|Release|Playing|Idle|Paid for|Fee"
  rows = payroll(tab)
  expect rows[0][7..] == ["Fee", "Doubles", "Principal", "Doubling", "Cartage", "On-costs", "Total"]
  expect rows.size == 1 + 173 + 4 and rows[1..].all(row => row.last() == row[7])
}
