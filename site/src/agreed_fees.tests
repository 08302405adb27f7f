// What a plan costs with agreed fees, entered as she would.
import test_tabs { BrowserTab, css, open_tab }
import ./pages { payroll, rows_of, total }

with test_tabs

// The page saved this before it knew of agreed fees. It has overtime and every extra.
const old_file: [u8] = embed "plan_before_agreed_fees.json"

fn open_file(bytes: [u8]) -> BrowserTab {
  tab = open_tab("/", browser: "laptop")
  tab.add_file("plan.json", "application/json", bytes)
  tab.type(css(".masthead input[type=file]"), "plan.json")
  tab
}

// These figures are the ones that the old page gave.
test "a file from before there were agreed fees has the same total, call lists and payroll" {
  set_time_limit(120s)
  tab = open_file(old_file)
  expect total(tab) == "$7,345.25"
  expect payroll(tab).map(row => row.join(","))[1..] == [
    "Session 10,2027-03-08,Horn 1,Ana,10:00,13:30,0,375.04,,93.76,0.00,12.50,100.09,581.39",
    "Session 10,2027-03-08,Horn 2,,10:00,11:20,0,300.03,Wagner tuba,0.00,150.02,12.50,96.09,558.64",
    "Session 10,2027-03-08,Horn 3,,10:00,10:40,0,300.03,,0.00,0.00,12.50,64.06,376.59",
    "Session 10,2027-03-08,Horn 4,,10:00,10:40,0,300.03,,0.00,0.00,12.50,64.06,376.59",
    "Session 10,2027-03-08,Violin 1,,10:00,10:40,0,180.00,,0.00,0.00,0.00,38.43,218.43",
    "Session 10,2027-03-08,Violin 2,,10:00,10:40,0,180.00,,0.00,0.00,0.00,38.43,218.43",
    "Session 10,2027-03-08,Room,,10:00,13:30,,1487.50,,,,,,1487.50",
    "Session 20,2027-03-09,Horn 1,Ana,10:00,10:05,0,300.03,,75.01,0.00,12.50,80.08,467.62",
    "Session 20,2027-03-09,Horn 2,,10:00,10:05,0,300.03,,0.00,0.00,12.50,64.06,376.59",
    "Session 20,2027-03-09,Horn 3,,10:00,10:05,0,300.03,,0.00,0.00,12.50,64.06,376.59",
    "Session 20,2027-03-09,Horn 4,,10:00,10:05,0,300.03,,0.00,0.00,12.50,64.06,376.59",
    "Session 20,2027-03-09,Violin 1,,10:05,10:25,0,180.00,,0.00,0.00,0.00,38.43,218.43",
    "Session 20,2027-03-09,Violin 2,,10:05,10:25,0,180.00,,0.00,0.00,0.00,38.43,218.43",
    "Session 20,2027-03-09,Violin 3,,10:05,10:25,0,180.00,,0.00,0.00,0.00,38.43,218.43",
    "Session 20,2027-03-09,Room,,10:00,10:25,,1275.00,,,,,,1275.00",
  ]
  expect rows_of(tab, `[aria-label="Session 10"]`) == [
    "Horn 1|Ana||10:00|13:30|3 h|0 min|3 h 30 min|$375.04|$93.76|$0.00|$12.50|$100.09|$581.39",
    "Horn 2||Wagner tuba|10:00|11:20|1 h 10 min|0 min|3 h|$300.03|$0.00|$150.02|$12.50|$96.09|$558.64",
    "Horn 3|||10:00|10:40|40 min|0 min|3 h|$300.03|$0.00|$0.00|$12.50|$64.06|$376.59",
    "Horn 4|||10:00|10:40|40 min|0 min|3 h|$300.03|$0.00|$0.00|$12.50|$64.06|$376.59",
    "Violin 1|||10:00|10:40|40 min|0 min|3 h|$180.00|$0.00|$0.00|$0.00|$38.43|$218.43",
    "Violin 2|||10:00|10:40|40 min|0 min|3 h|$180.00|$0.00|$0.00|$0.00|$38.43|$218.43",
  ]
  expect rows_of(tab, `[aria-label="Session 20"]`) == [
    "Horn 1|Ana|10:00|10:05|5 min|0 min|3 h|$300.03|$75.01|$12.50|$80.08|$467.62",
    "Horn 2||10:00|10:05|5 min|0 min|3 h|$300.03|$0.00|$12.50|$64.06|$376.59",
    "Horn 3||10:00|10:05|5 min|0 min|3 h|$300.03|$0.00|$12.50|$64.06|$376.59",
    "Horn 4||10:00|10:05|5 min|0 min|3 h|$300.03|$0.00|$12.50|$64.06|$376.59",
    "Violin 1||10:05|10:25|20 min|0 min|3 h|$180.00|$0.00|$0.00|$38.43|$218.43",
    "Violin 2||10:05|10:25|20 min|0 min|3 h|$180.00|$0.00|$0.00|$38.43|$218.43",
    "Violin 3||10:05|10:25|20 min|0 min|3 h|$180.00|$0.00|$0.00|$38.43|$218.43",
  ]
}
