import test_tabs { BrowserTab, css, role }
import ../pages {
  cues_placed, edit_cue, end_at, end_every_session_early, find_better_plan, give, lock, open_with,
  paste_sheet, pin, salt_road, save_from_another_tab, saved_in, take_better_plan, titles_in, total,
  two_days,
}
import ../rules/fixtures { Placed, Short, crowded, cue, minutes_over, plan_of, session }
import ../rules/plan { Plan }
import ../rules/score { Instrument }
import ../rules/terms { Rate }

with test_tabs

test "the offer shows its figures, and changes nothing until it's taken" {
  tab = open_with(two_days())
  find_better_plan(tab)

  // Everything fits in the second session, with four horns and six violins.
  expect tab.texts(css(".gains dt"))[0] == "Saves $1,560.00"

  // In the order 6, 5, 3, 1, 4, 2, none of them waits.
  expect tab.texts(css(".gains dd")) == ["$3,840.00 → $2,280.00", "15 min → 0 min"]
  expect tab.texts(css(".moves li")).sorted() == [
    "Cue 1 Session 10 → Session 20",
    "Cue 2 Session 10 → Session 20",
    "Cue 6 Not placed → Session 20",
  ]
  tab.click("Keep mine")
  expect total(tab) == "$3,840.00"

  take_better_plan(tab)
  expect (total(tab), cues_placed(tab)) == ("$2,280.00", "6 of 6")
  tab.click("Undo")
  expect total(tab) == "$3,840.00" and not tab.is_visible("Use this plan")
}

test "it says so if there's nothing better" {
  tab = open_with(plan_of([session(10, day: 8)], [cue(1, 10, horns: 1, session: 10)]))
  find_better_plan(tab)
  expect tab.is_visible("No better plan was found.")
}

test "the offer is withdrawn if another tab changes the plan" {
  tab = open_with(two_days())
  find_better_plan(tab)
  expect tab.is_visible("Use this plan")
  var changed = two_days()
  changed.remove_cue(6)
  save_from_another_tab(tab, changed)
  expect not tab.is_visible("Use this plan")
  save_from_another_tab(tab, two_days())
  expect not tab.is_visible("Use this plan")
}

test "the offer names the cues that it couldn't help" {
  cues = [cue(1, 10, session: 10, ready: 9), cue(2, 10, ready: 9), cue(3, 10)]
  tab = open_with(plan_of([session(10, day: 8)], cues))
  find_better_plan(tab)
  expect tab.texts(css(".moves li")) == ["Cue 3 Not placed → Session 10"]
  expect tab.is_visible("Still not placed: Cue 2.")
  expect tab.is_visible("Left where they were, without their parts: Cue 1.")
}

fn finds_nothing(tab: BrowserTab) -> Bool {
  find_better_plan(tab)
  tab.is_visible("No better plan was found.")
}

// The example with an instrument that no cue uses.
fn with_soloist(agreed_fee: Rate) -> Plan {
  var plan = salt_road()
  plan.save_instrument(Instrument {
    id: plan.unused_id(),
    name: "Soloist",
    family: :voices,
    rate: 0.00,
    agreed_fee,
  })

  plan
}

test "one press saves all that a second would" {
  set_time_limit(120s)  // It searches a full score.
  tab = open_with(salt_road())
  give(tab, "Singer", "Agreed fee", "900")
  expect total(tab) == "$86,712.33"
  tab.click(role(:tab, "Sessions"))
  take_better_plan(tab)
  expect saved_in(tab).total() <= 68_130.07 and cues_placed(tab) == "39 of 40"
  expect finds_nothing(tab)
}

test "an instrument that no cue uses makes no difference to the offer" {
  set_time_limit(120s)  // It searches a full score.
  plain = open_with(salt_road())
  find_better_plan(plain)
  expect plain.count(css(".overrun")) == 0
  plain.click("Use this plan")
  expected = saved_in(plain)
  expect expected.total() <= 60_786.10 and cues_placed(plain) == "39 of 40"
  plain.close()

  tab = open_with(with_soloist(each<Rate>(5000.00, 25_000.00)))
  take_better_plan(tab)
  expect saved_in(tab).cues == expected.cues
}

test "a costly soloist doesn't hide the smaller savings" {
  set_time_limit(120s)  // It searches a full score.
  tab = open_with(with_soloist(25_000.00))
  edit_cue(tab, "6m7 End Credits", "Soloist", "1")
  expect total(tab) == "$97,024.33"
  take_better_plan(tab)
  expect tab.count(css(".suggestion button")) == 0
  expect finds_nothing(tab)
}

test "it stops saying that there's no better plan once the plan changes" {
  tab = open_with(two_days())
  take_better_plan(tab)
  expect finds_nothing(tab)
  tab.click("Undo")
  expect tab.is_visible("Saves $1,200.00") and not tab.is_visible("No better plan was found.")
}

test "a better plan ends an overrun that no single move helps, and says so" {
  set_time_limit(120s)  // It searches a full score.
  tab = open_with(salt_road())
  end_every_session_early(tab)
  find_better_plan(tab)
  expect tab.texts(css(".overrun")) == ["This ends Orchestra's overrun."]
  tab.click("Use this plan")
  expect tab.count(css(".gauge")) == 4 and tab.count(css(".gauge.over")) == 0
}

test "a better plan says that a locked session's overrun stays" {
  set_time_limit(120s)  // It searches a full score.
  tab = open_with(salt_road())
  end_at(tab, "Orchestra", "12:15")
  lock(tab, "Orchestra")
  before = titles_in(tab, "Orchestra")
  find_better_plan(tab)
  expect tab.texts(css(".overrun")) == ["Orchestra is still 20 min over."]
  tab.click("Use this plan")
  expect titles_in(tab, "Orchestra") == before
}

test "a better plan names each overrun that it ends or leaves, and no other" (
  placed: [Placed; 5],
  is_locked: Bool,
  length: Short,
) {
  plan = crowded(placed, is_locked, length)
  tab = open_with(plan)
  find_better_plan(tab)
  if tab.is_visible("No better plan was found.") { return }
  said = tab.texts(css(".overrun"))
  tab.click("Use this plan")
  var expected = List<Text>()
  for one in plan.sessions_by_date() {
    left = minutes_over(saved_in(tab), one)
    if left > 0 {
      expected.push("{one.name} is still {words.length(left)} over.")
    } else if minutes_over(plan, one) > 0 {
      expected.push("This ends {one.name}'s overrun.")
    }
  }

  expect said == expected
}

test "a pinned cue that has no session is left unplaced" {
  set_time_limit(120s)  // It searches a full score.
  tab = open_with(salt_road())
  pin(tab, "3m7 First Footprints")
  find_better_plan(tab)
  expect tab.texts(css(".gains dd"))[0] == "$72,024.33 → $60,352.26"
  expect tab.is_visible("Still not placed: 3m7 First Footprints, 6m5 Ines Comes Home.")
}

// The example's forty cues, and this many more.
fn open_with_tags(count: Size) -> BrowserTab {
  tab = open_with(salt_road())
  rows = List.filled_by(count, at => "Tag {at + 1},3,2027-03-01,2,4")
  paste_sheet(tab, "Title,Minutes,Parts ready,Horn,Violin\n" + rows.join("\n"))
  tab.click("Import")
  tab.click(role(:tab, "Sessions"))
  tab
}

test "with 50 cues, a second press finds nothing" {
  set_time_limit(120s)  // It searches a full score.
  tab = open_with_tags(10)
  take_better_plan(tab)
  expect (total(tab), cues_placed(tab)) == ("$62,760.04", "49 of 50")
  expect finds_nothing(tab)
}

test "with 51 cues, a press makes one search, so a second may save more" {
  set_time_limit(120s)  // It searches a full score.
  tab = open_with_tags(11)
  take_better_plan(tab)
  expect (total(tab), cues_placed(tab)) == ("$66,964.49", "50 of 51")
  find_better_plan(tab)
  expect tab.texts(css(".gains dd"))[0] == "$66,964.49 → $66,882.99"
}
