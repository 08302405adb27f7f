import test_tabs { BrowserTab, css, open_tab, role }
import ../pages { open_with, rows_of, salt_road_in_full, two_days, with_doubles }
import ../rules/fixtures { cue, horn, plan_of, session, violin }
import ../rules/score { Instrument }
import ../rules/terms { Currency, Rate, Terms }

with test_tabs

// The first horn waits through Cue 2 and goes into overtime, and the second leaves early.
fn open_lists(agreed_fee: Rate? = none) -> BrowserTab {
  cues = [
    cue(1, 40, horns: 2, session: 10),
    cue(2, 100, violins: 1, session: 10, ready: 9),
    cue(3, 30, horns: 1, session: 10),
    cue(4, 10, violins: 1),
  ]
  var plan = plan_of([session(10, day: 8), session(20, day: 9)], cues, terms: Terms {})
  plan.save_instrument(Instrument { ..horn, rate: 100.01, agreed_fee, players: ["Ana"] })
  tab = open_with(plan)
  tab.click("Call lists")
  tab
}

test "a call list has each player's call, release and fee, and they add up" {
  tab = open_lists()
  expect tab.texts(css(".call-list .date")) == ["Monday, March 8, 2027, 10:00–13:20"]
  expect tab.texts(css(".order li"))
    == ["10:00 Cue 1", "10:40 Cue 2 (parts not ready)", "12:40 Cue 3"]
  expect rows_of(tab, ".call-list") == [
    "Horn 1|Ana|10:00|13:20|1 h 10 min|1 h 40 min|3 h 30 min|$375.04",
    "Horn 2||10:00|10:40|40 min|0 min|3 h|$300.03",
    "Violin 1||10:40|12:40|1 h 40 min|0 min|3 h|$180.00",
  ]
  expect tab.texts(css(".totals > *"))
    == ["3 players", "$855.07", "Room, 3 h 30 min", "$1,487.50", "Total", "$2,342.57"]
  expect tab.is_visible("These lists leave out 1 cue that isn't placed yet.")
}

test "a player who gets the agreed fee is paid for no length of time, and the payroll has that fee" {
  tab = open_lists(agreed_fee: 350.00)
  expect rows_of(tab, ".call-list") == [
    "Horn 1|Ana|10:00|13:20|1 h 10 min|1 h 40 min|Agreed|$350.00",
    "Horn 2||10:00|10:40|40 min|0 min|Agreed|$350.00",
    "Violin 1||10:40|12:40|1 h 40 min|0 min|3 h|$180.00",
  ]
  tab.click("Download for payroll")
  expect tab.downloads()[0].text().lines()[1]
    == "Session 10,2027-03-08,Horn 1,Ana,10:00,13:20,100,350.00,,0.00,0.00,0.00,0.00,350.00"
  tab.click("Show fees")
  expect not tab.has_text(css(".call-list"), "Agreed")
}

test "a player whose agreed fee is too low is told the time that they're paid for instead" {
  expect rows_of(open_lists(agreed_fee: 300.02), ".call-list")[0]
    == "Horn 1|Ana|10:00|13:20|1 h 10 min|1 h 40 min|3 h|$300.03"
}

test "the fees can be left off" {
  tab = open_lists()
  expect tab.has_text(css(".call-list"), "$")
  tab.click("Show fees")
  expect not tab.has_text(css(".call-list"), "$")
  expect rows_of(tab, ".call-list")[1] == "Horn 2||10:00|10:40|40 min|0 min"
}

test "a list names each player's doubles for its own session, with or without the fees" {
  tab = open_with(with_doubles())
  tab.click("Call lists")
  (first, second) = (`[aria-label="Session 10"]`, `[aria-label="Session 20"]`)
  expect rows_of(tab, first)[1]
    == "Horn 2|Wagner tuba|10:00|11:20|1 h 10 min|0 min|3 h|$300.00|$150.00|$450.00"
  expect rows_of(tab, second)[1] == "Horn 2|10:45|10:50|5 min|0 min|3 h|$300.00"
  tab.click("Show fees")
  expect rows_of(tab, first)[..2]
    == ["Horn 1||10:00|11:20|1 h 10 min|0 min", "Horn 2|Wagner tuba|10:00|11:20|1 h 10 min|0 min"]
}

test "a double that pays nothing is named, and brings no columns of money" {
  var plan = with_doubles()
  plan.terms.first_double = 0
  tab = open_with(plan)
  tab.click("Call lists")
  expect rows_of(tab, `[aria-label="Session 10"]`)[1]
    == "Horn 2|Wagner tuba|10:00|11:20|1 h 10 min|0 min|3 h|$300.00"
}

test "the download has the same figures" {
  tab = open_lists()
  tab.click("Download for payroll")
  expect tab.downloads()[0].text().lines()[1..] == [
    "Session 10,2027-03-08,Horn 1,Ana,10:00,13:20,100,375.04,,0.00,0.00,0.00,0.00,375.04",
    "Session 10,2027-03-08,Horn 2,,10:00,10:40,0,300.03,,0.00,0.00,0.00,0.00,300.03",
    "Session 10,2027-03-08,Violin 1,,10:40,12:40,0,180.00,,0.00,0.00,0.00,0.00,180.00",
    "Session 10,2027-03-08,Room,,10:00,13:20,,1487.50,,,,,,1487.50",
  ]
}

test "the download has the players of each session that's shown" {
  tab = open_with(two_days())
  tab.click("Call lists")
  (shown, expected) = each(("All", (6, 10)), ("Session 20", (0, 10)))
  tab.click(shown)
  tab.click("Download for payroll")
  lines = tab.downloads()[0].text().lines().filter(it => not it.contains("Room"))
  expect (
    lines.count(it => it.starts_with("Session 10")),
    lines.count(it => it.starts_with("Session 20")),
  ) == expected
}

test "an empty session has nothing to print" {
  tab = open_lists()
  tab.click("Session 20")
  expect tab.is_disabled("Print") and tab.count(css(".call-list")) == 0
}

test "a printout has every player of every session, and none of the controls" {
  tab = open_tab("/")
  tab.click("Call lists")
  expect tab.is_visible("Print") and tab.is_visible(css("[role=tablist]"))
  tab.set_printing(true)
  expect rows_of(tab, ".call-list:last-child").size == 62
  expect tab.count(css(".call-list tbody tr:has(td[data-label])")) == 173
  expect not tab.is_visible("Print") and not tab.is_visible(css("[role=tablist]"))
}

test "a list says so if its session runs over" {
  tab = open_with(plan_of([session(10, day: 8, length: 30)], [cue(1, 40, horns: 1, session: 10)]))
  tab.click("Call lists")
  expect tab.is_visible("This runs 10 min past the time that the room is free.")
}

test "with unpaid breaks, the time that's paid for is less than the stay, and matches the fee" {
  terms = Terms { breaks_are_paid: false, minimum_booking: 60, room_minimum: 0, room_rate: 60.00 }
  tab = open_with(
    plan_of([session(10, day: 8)], [cue(1, 101, horns: 1, session: 10)], terms: terms)
  )
  tab.click("Call lists")

  // That's an hour at $100, and three quarters at $150. The room is billed for its two breaks.
  expect rows_of(tab, ".call-list") == ["Horn 1|10:00|12:01|1 h 41 min|0 min|1 h 45 min|$212.50"]
  expect tab.texts(css(".totals > *"))[2..] == ["Room, 2 h 15 min", "$135.00", "Total", "$347.50"]
}

// The dialog refuses a name that's taken, but a plan from a file may have one twice.
test "two instruments with one name each have their players listed" {
  var plan = plan_of([session(10, day: 8)], [cue(1, 40, horns: 1, violins: 1, session: 10)])
  plan.save_instrument(Instrument { ..violin, name: "Horn" })
  tab = open_with(plan)
  tab.click("Call lists")
  expect tab.texts(css(".call-list td[data-label=Fee]")) == ["$300.00", "$180.00"]
}

test "the download begins with the mark by which Excel knows that it's UTF-8" {
  tab = open_lists()
  tab.click("Download for payroll")
  expect tab.downloads()[0].body.starts_with("\u{feff}Session,")
}

test "a long name doesn't hide which chair a line is for" {
  var plan = plan_of([session(10, day: 8)], [cue(1, 40, horns: 1, session: 10)])
  plan.save_instrument(Instrument { ..horn, name: "Contrabass clarinet in B flat" })
  tab = open_with(plan)
  tab.click("Call lists")
  expect not tab.overflows_horizontally(css("td[data-label=Chair]"))
}

// A sheet of A4 has about 700 pixels between its margins.
test "a list with every column fits a laptop, a phone and a printed page, and cuts no figure short" {
  (width, is_printing, currency) =
    each<(Int, Bool, Currency)>((1280, false, :usd), (360, false, :cad), (700, true, :cad))
  var plan = salt_road_in_full()
  plan.terms.currency = currency
  tab = open_with(plan)
  tab.click("Call lists")
  tab.click(role(:button, "Orchestra"))
  tab.resize(width, 800)
  tab.set_printing(is_printing)
  expect not tab.overflows_horizontally(css("html"))
  expect not tab.overflows_horizontally(css(".itemized"))

  // The first flute has something in every column.
  flute = ".itemized tr:nth-child(1 of :has(td[data-label])) td[data-label]"
  boxes = tab.bounding_boxes(css(flute))
  expect boxes.size == 14 and boxes.all(box => box.x >= 0.0 and box.x + box.width <= F64(width))
  for column in 1..=14 {
    expect not tab.overflows_horizontally(css("{flute}:nth-child({column})"))
  }
}
