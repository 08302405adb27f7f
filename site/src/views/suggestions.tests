import test_tabs { BrowserTab, css, in_row, open_tab }
import ../pages {
  cues_placed, edit_cue, end_at, end_every_session_early, fanfare, figures, has_hidden_suggestions,
  lock, open_with, pin, sail, salt_road, saved_in, show_hidden_suggestions, titles_in, total,
  two_days,
}
import ../rules/fixtures { Placed, Short, crowded, cue, minutes_over, plan_of, session }
import ../rules/score { Cue, Session }
import ../rules/words

with test_tabs

test "the short cue that hires the brass comes first, and moving it saves what it says" {
  tab = open_with(two_days())
  expect tab.texts(css(".suggestion h3"))[0] == fanfare
  expect tab.texts(in_row(fanfare, css(".detail")))
    == ["Session 20 pays 4 players $1,200.00 for just these 5 min: Horn ×4."]
  expect tab.texts(in_row(fanfare, css("b"))) == ["Saves $1,200.00"]

  tab.click(in_row(fanfare, "Move to Session 10"))
  expect total(tab) == "$2,640.00" and not tab.is_visible(fanfare)
  expect titles_in(tab, "Session 10") == ["Cue 1", "Cue 4", "Cue 2"]
  tab.click("Undo")
  expect total(tab) == "$3,840.00" and tab.is_visible(fanfare)
}

test "it isn't offered the earlier session if its parts come later" {
  var late = two_days()
  late.save_cue(cue(4, 5, horns: 4, session: 20, ready: 9))
  tab = open_with(late)
  expect tab.texts(in_row(fanfare, css(".excuses")))
    == ["There's nowhere better. Session 10: parts not ready."]
  expect tab.count(in_row(fanfare, css("button"))) == 0
}

test "it isn't offered a session that's full" {
  var full = two_days()
  full.save_session(session(10, day: 8, length: 80))
  for id in [1, 2] { full.save_cue(Cue { ..full.cues[id - 1], is_pinned: true }) }
  tab = open_with(full)
  expect tab.texts(in_row(fanfare, css(".excuses")))
    == ["There's nowhere better. Session 10: no room."]
}

test "a cue whose parts have no date is named, and is offered nowhere" {
  undated = Cue { ..cue(1, 10, horns: 1, session: 10), parts_ready: none }
  tab = open_with(plan_of([session(10, day: 8), session(20, day: 9)], [undated]))
  expect tab.texts(css(".suggestion h3")) == ["Cue 1 has no date for its parts"]
  expect tab.count(css(".suggestion button")) == 0
}

test "the suggestions past the first four are shown on request" {
  cues = List.filled_by(6, at => cue(at + 1, 10, session: 10, ready: 9))
  tab = open_with(plan_of([session(10, day: 8)], cues))
  expect tab.count(css(".suggestion")) == 4
  tab.click("Show 2 more")
  expect tab.count(css(".suggestion")) == 6
}

test "a swap names both of its cues" {
  cues = [
    cue(1, 20, horns: 4, session: 10),
    cue(2, 20, violins: 1, session: 10),
    cue(3, 30, violins: 1, session: 20, ready: 9),
    cue(4, 5, horns: 4, session: 20),
  ]
  tab = open_with(plan_of([session(10, day: 8, length: 40), session(20, day: 9)], cues))
  expect tab.texts(in_row(fanfare, css(".moves")))
    == ["Cue 4 goes to Session 10. Cue 2 goes to Session 20."]
  tab.click(in_row(fanfare, "Swap"))
  expect total(tab) == "$1,380.00"
}

test "a double click takes one suggestion, and not the next as well" {
  tab = open_tab("/")
  tab.double_click(in_row(sail, css("button")))
  tab.click("Undo")
  expect tab.is_disabled("Undo")
}

test "taking the first suggestion over and over places the example and comes to an end" {
  set_time_limit(120s)  // It advises on a full score up to 40 times.
  tab = open_tab("/")
  first = css(".suggestion:nth-child(1 of .suggestion:has(button)) button")
  for _ in 0..40 {
    if tab.count(first) == 0 { break }
    tab.click(first)
  }

  expect tab.count(first) == 0
  expect cues_placed(tab) == "39 of 40"
  expect tab.texts(css(".cue .badge.danger")) == ["No date for parts"]
}

test "an overrun, late parts and a better order each give their figures" {
  cues = [
    cue(1, 10, horns: 1, session: 10),
    cue(2, 25, violins: 1, session: 10, ready: 9),
    cue(3, 10, horns: 1, session: 10),
  ]
  tab = open_with(plan_of([session(10, day: 8, length: 40)], cues))
  expect tab.texts(css(".suggestion h3")) == [
    "Cue 2 won't have its parts in time",
    "Session 10 runs 5 min over",
    "Session 10 has a better running order",
  ]
  expect tab.texts(css(".suggestion .detail"))[..2] == [
    "Session 10 is on Mon, Mar 8. Its parts are ready on Tue, Mar 9.",
    "The room is free until 10:40.",
  ]
  expect tab.texts(css(".suggestion footer b")) == ["25 min less idle"]
  tab.click("Reorder")
  expect figures(tab)[2] == "0 min"
}

// All that the card for Orchestra's overrun says, from top to bottom.
fn overrun_card(tab: BrowserTab, minutes: Int) -> List<Text> {
  show_hidden_suggestions(tab)
  tab.texts(in_row("Orchestra runs {minutes} min over", css("p, footer > *")))
}

test "an overrun's move names its cue" {
  tab = open_with(salt_road())
  end_at(tab, "Orchestra", "12:15")
  expect overrun_card(tab, 20) == [
    "The room is free until 12:15.",
    "4m4 Caravan goes to Finale.",
    "Saves $1,859.32",
    "Move to Finale",
  ]
}

test "an overrun's move says how far over it leaves the session, if it isn't enough" {
  tab = open_with(salt_road())
  end_at(tab, "Orchestra", "11:45")
  expect overrun_card(tab, 50) == [
    "The room is free until 11:45.",
    "1m1 Main Title goes to Finale.",
    "Orchestra would still be 20 min over.",
    "Adds $873.28",
    "Move to Finale",
  ]
}

test "if no single move helps an overrun, she's pointed to a better plan" {
  tab = open_with(salt_road())
  end_every_session_early(tab)
  expect overrun_card(tab, 5)[1..]
    == ["No single move helps. Try “Find a better plan” before you book more room time."]
}

test "a locked session's overrun is put down to the lock" {
  tab = open_with(salt_road())
  end_at(tab, "Orchestra", "12:15")
  lock(tab, "Orchestra")
  expect overrun_card(tab, 20)[1..] == ["It's locked, so no move is suggested."]
}

test "each overrun's card says what its move really leaves, or why it has none" (
  placed: [Placed; 5],
  is_locked: Bool,
  length: Short,
) {
  plan = crowded(placed, is_locked, length)
  tab = open_with(plan)
  if has_hidden_suggestions(tab) { show_hidden_suggestions(tab) }
  for one in plan.sessions.filter(it => minutes_over(plan, it) > 0) {
    card = "{one.name} runs {words.length(minutes_over(plan, one))} over"
    said = tab.texts(in_row(card, css(".excuses, .still-over"))).join(" ")
    if tab.count(in_row(card, css("button"))) == 0 {
      expect said.starts_with(if one.is_locked { "It's locked" } else { "No single move helps." })
      continue
    }

    tab.click(in_row(card, css("button")))
    left = minutes_over(saved_in(tab), one)
    expect said
      == if left > 0 { "{one.name} would still be {words.length(left)} over." } else { "" }
    tab.click("Undo")
  }
}

test "every suggestion names each cue that taking it moves to another session" (
  placed: [Placed; 5],
  length: Short,
) {
  plan = crowded(placed, false, length)
  tab = open_with(plan)
  if has_hidden_suggestions(tab) { show_hidden_suggestions(tab) }
  for card in tab.texts(css(".suggestion:has(button) h3")) {
    said = tab.texts(in_row(card, css("h3, p"))).join(" ")
    tab.click(in_row(card, css("button")))
    moved = saved_in(tab).cues.filter(it => it.session != plan.cue(it.id)?.session)
    expect moved.map(it => it.name()).filter(name => not said.contains(name)) == []
    tab.click("Undo")
  }
}

test "a costly cue that would cost as much anywhere gives its players, and has no button" {
  tab = open_with(salt_road())
  edit_cue(tab, "1m1 Main Title", "Horn", "6")
  expect total(tab) == "$72,772.83"
  show_hidden_suggestions(tab)
  expect tab.texts(in_row("1m1 Main Title brings in 2 more players", css("p, button"))) == [
    "Orchestra pays 2 players $748.50 for just these 30 min: Horn ×2.",
    "There's nowhere better. Strings: saves nothing. Chamber: saves nothing. Finale: saves nothing.",
  ]
}

test "late parts get no move if the cue is pinned or its session is locked, and it says which" {
  tab = open_with(salt_road())
  (is_pinned, why) = each((true, "the cue is pinned"), (false, "the cue's session is locked"))
  if is_pinned { pin(tab, "5m2 Tomas Falls") } else { lock(tab, "Strings") }
  show_hidden_suggestions(tab)
  card = "5m2 Tomas Falls won't have its parts in time"
  expect tab.texts(in_row(card, css(".excuses, button")))
    == ["There's nowhere better. Orchestra: {why}. Chamber: {why}. Finale: {why}."]
}

test "no suggestion names a pinned cue that has no session" {
  tab = open_with(salt_road())
  show_hidden_suggestions(tab)
  expect tab.has_text(css(".suggestions"), "3m7 First Footprints")
  pin(tab, "3m7 First Footprints")
  expect tab.is_visible("Show fewer") and not tab.has_text(css(".suggestions"), "First Footprints")
}
