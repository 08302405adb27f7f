// What a plan costs with agreed fees, entered as she would.
import test_tabs { BrowserTab, css, in_row, open_tab, role }
import ./pages {
  cost_of, edit_cue, enter, figures, give, give_doubles, open_file, open_with, paid, payroll,
  rows_of, sail, salt_road, saved_in, total,
}
import ./rules/terms { Money }

with test_tabs

// The page saved this before it knew of agreed fees. It has overtime and every extra.
const file_before_agreed_fees: [u8] = embed "plan_before_agreed_fees.json"

fn open_with_fee(instrument: Str, fee: Str) -> BrowserTab {
  tab = open_with(salt_road())
  give(tab, instrument, "Agreed fee", fee)
  tab
}

// What one column of a session's call list says for the chairs whose names begin so.
fn cells(tab: BrowserTab, session: Str, chair: Str, column: Str) -> List<Text> {
  paid(tab, session, column).filter(it => it.starts_with(chair))
}

// The last few columns of a chair's line on a session's call list.
fn pay_line(tab: BrowserTab, session: Str, chair: Str, columns: Int) -> Text {
  tab.click(role(:tab, "Call lists"))
  row = rows_of(tab, ".call-list[aria-label={session}]")
      .first_where(it => it.starts_with("{chair}|"))
    else panic("the session hires them")
  parts = row.split('|').list()
  parts[parts.size - columns..].join("|")
}

test "the harp gets her agreed fee in both of a day's sessions, and a cue's prices count it" {
  tab = open_with_fee("Harp", "900")
  expect rows_of(tab, ".sheet").filter(it => it.contains("$900.00"))
    == ["Harp|Keys & harp|$141.25|$423.75|$900.00|"]
  expect ["Orchestra", "Strings"].all(it => pay_line(tab, it, "Harp 1", 2) == "Agreed|$900.00")
  expect (cost_of(tab, "Orchestra"), cost_of(tab, "Chamber"), total(tab))
    == ("$24,445.70", "$7,509.90", "$72,976.83")

  tab.click("Edit 3m7 First Footprints")
  prices = tab.texts(css(".prospect"))
  expect (prices[0], prices[3]) == ("Adds $325.92", "Adds $900.00")
}

test "the premium and on-costs are worked out from an agreed fee, and cartage is paid once" {
  tab = open_with_fee("Harp", "900")
  give(tab, "Harp", "Principal's premium", "25")
  give(tab, "Harp", "Cartage", "150.00")
  enter(tab, "On-costs", "21.35")
  expect pay_line(tab, "Orchestra", "Harp 1", 6)
    == "Agreed|$900.00|$225.00|$150.00|$240.19|$1,515.19"
  expect pay_line(tab, "Strings", "Harp 1", 5) == "Agreed|$900.00|$225.00|$240.19|$1,365.19"
  expect total(tab) == "$88,052.33"
  expect payroll(tab)[1..].sum(row => Money.read(row[13]) else panic("that's no total"))
    == 88_052.33
}

test "each singer gets the agreed fee, and the warning on their cue counts it" {
  tab = open_with_fee("Singer", "450")
  for session in ["Chamber", "Finale"] {
    expect cells(tab, session, "Singer", "Fee")
      == List.filled_by(12, at => "Singer {at + 1} $450.00")
  }

  expect total(tab) == "$75,912.33"
  tab.click(role(:tab, "Sessions"))
  dunes = "4m5 Voices in the Dunes brings in the whole choir"
  expect tab.has_text(in_row(dunes, css(".detail")), "Chamber pays 12 players $5,400.00 ")
  expect tab.texts(in_row(dunes, css("footer > *"))) == ["Saves $4,990.50", "Move to Finale"]
}

test "the horns get their agreed fee with no overtime, and come and go as before" {
  tab = open_with_fee("Horn", "500")
  for session in ["Orchestra", "Strings", "Finale"] {
    expect cells(tab, session, "Horn", "Fee") == List.filled_by(4, at => "Horn {at + 1} $500.00")
  }

  expect rows_of(tab, ".call-list[aria-label=Orchestra]")
      .count(it => it.starts_with("Horn") and it.contains("|09:00|12:35|"))
    == 4
  expect figures(tab)[..3] == ["$72,784.77", "173", "82 h 52 min"]
  tab.click(role(:tab, "Sessions"))
  expect tab.texts(in_row(sail, css("footer > *"))) == ["Saves $4,619.75", "Move to Finale"]
}

test "a double is a share of the agreed fee, and a chair that isn't hired gets nothing" {
  tab = open_with_fee("Flute", "600.01")
  give_doubles(tab, "Flute", ["Piccolo"])
  edit_cue(tab, "1m1 Main Title", "Flute/Piccolo", "2")
  expect pay_line(tab, "Orchestra", "Flute 2", 4) == "Agreed|$600.01|$300.01|$900.02"
  expect cells(tab, "Chamber", "Flute", "Fee") == ["Flute 1 $600.01"]
  expect total(tab) == "$73,370.79"
}

test "an agreed fee outlasts a reload and a file, and Undo brings it back once it's blanked" {
  tab = open_with_fee("Harp", "900")
  tab.reload()
  expect total(tab) == "$72,976.83"
  tab.click("Save to a file")
  elsewhere = open_tab("/", browser: "laptop")
  open_file(elsewhere, tab.downloads()[0].body)
  expect total(elsewhere) == "$72,976.83"

  give(tab, "Harp", "Agreed fee", "")
  expect total(tab) == "$72,024.33" and saved_in(tab) == salt_road()
  expect tab.texts(css("thead th")) == ["Instrument", "Family", "An hour", "Minimum fee", "Players"]
  expect pay_line(tab, "Orchestra", "Harp 1", 2) == "3 h|$423.75"
  tab.click("Undo")
  expect total(tab) == "$72,976.83"
}

test "an agreed fee that's below the minimum booking stands only once the rate is lowered too" {
  tab = open_with_fee("Harp", "400")
  expect pay_line(tab, "Orchestra", "Harp 1", 2) == "3 h|$423.75" and total(tab) == "$72,024.33"
  give(tab, "Harp", "Hourly rate", "0")
  expect pay_line(tab, "Orchestra", "Harp 1", 2) == "Agreed|$400.00" and total(tab) == "$71,976.83"
}

// These figures are the ones that the old page gave.
test "a file from before there were agreed fees has the same total, call lists and payroll" {
  tab = open_tab("/")
  open_file(tab, file_before_agreed_fees)
  expect total(tab) == "$7,345.25"
  expect payroll(tab).map(row => row.join(","))[1..] == [
    "Session 10,2027-03-08,Horn 1,Ana,10:00,13:30,0,375.04,,93.76,0.00,12.50,100.09,581.39",
    "Session 10,2027-03-08,Horn 2,,10:00,11:20,0,300.03,Wagner tuba,0.00,150.02,12.50,96.09,558.64",
    "Session 10,2027-03-08,Horn 3,,10:00,10:40,0,300.03,,0.00,0.00,12.50,64.06,376.59",
    "Session 10,2027-03-08,Horn 4,,10:00,10:40,0,300.03,,0.00,0.00,12.50,64.06,376.59",
    "Session 10,2027-03-08,Violin 1,,10:00,10:40,0,180.00,,0.00,0.00,0.00,38.43,218.43",
    "Session 10,2027-03-08,Violin 2,,10:00,10:40,0,180.00,,0.00,0.00,0.00,38.43,218.43",
    "Session 10,2027-03-08,Room,,10:00,13:30,,1487.50,,,,,,1487.50",
    "Session 20,2027-03-09,Horn 1,Ana,10:00,10:05,0,300.03,,75.01,0.00,12.50,80.08,467.62",
    "Session 20,2027-03-09,Horn 2,,10:00,10:05,0,300.03,,0.00,0.00,12.50,64.06,376.59",
    "Session 20,2027-03-09,Horn 3,,10:00,10:05,0,300.03,,0.00,0.00,12.50,64.06,376.59",
    "Session 20,2027-03-09,Horn 4,,10:00,10:05,0,300.03,,0.00,0.00,12.50,64.06,376.59",
    "Session 20,2027-03-09,Violin 1,,10:05,10:25,0,180.00,,0.00,0.00,0.00,38.43,218.43",
    "Session 20,2027-03-09,Violin 2,,10:05,10:25,0,180.00,,0.00,0.00,0.00,38.43,218.43",
    "Session 20,2027-03-09,Violin 3,,10:05,10:25,0,180.00,,0.00,0.00,0.00,38.43,218.43",
    "Session 20,2027-03-09,Room,,10:00,10:25,,1275.00,,,,,,1275.00",
  ]
  expect rows_of(tab, `[aria-label="Session 10"]`) == [
    "Horn 1|Ana||10:00|13:30|3 h|0 min|3 h 30 min|$375.04|$93.76|$0.00|$12.50|$100.09|$581.39",
    "Horn 2||Wagner tuba|10:00|11:20|1 h 10 min|0 min|3 h|$300.03|$0.00|$150.02|$12.50|$96.09|$558.64",
    "Horn 3|||10:00|10:40|40 min|0 min|3 h|$300.03|$0.00|$0.00|$12.50|$64.06|$376.59",
    "Horn 4|||10:00|10:40|40 min|0 min|3 h|$300.03|$0.00|$0.00|$12.50|$64.06|$376.59",
    "Violin 1|||10:00|10:40|40 min|0 min|3 h|$180.00|$0.00|$0.00|$0.00|$38.43|$218.43",
    "Violin 2|||10:00|10:40|40 min|0 min|3 h|$180.00|$0.00|$0.00|$0.00|$38.43|$218.43",
  ]
  expect rows_of(tab, `[aria-label="Session 20"]`) == [
    "Horn 1|Ana|10:00|10:05|5 min|0 min|3 h|$300.03|$75.01|$12.50|$80.08|$467.62",
    "Horn 2||10:00|10:05|5 min|0 min|3 h|$300.03|$0.00|$12.50|$64.06|$376.59",
    "Horn 3||10:00|10:05|5 min|0 min|3 h|$300.03|$0.00|$12.50|$64.06|$376.59",
    "Horn 4||10:00|10:05|5 min|0 min|3 h|$300.03|$0.00|$12.50|$64.06|$376.59",
    "Violin 1||10:05|10:25|20 min|0 min|3 h|$180.00|$0.00|$0.00|$38.43|$218.43",
    "Violin 2||10:05|10:25|20 min|0 min|3 h|$180.00|$0.00|$0.00|$38.43|$218.43",
    "Violin 3||10:05|10:25|20 min|0 min|3 h|$180.00|$0.00|$0.00|$38.43|$218.43",
  ]
}
