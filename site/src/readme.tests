// The steps that README.md gives a new user, with the figures that it says she'll see.
import test_tabs { css, in_row, open_tab, role }
import ./pages { cost_of, figures, paste_sheet, rows_of, take_better_plan, titles_in, total }

with test_tabs

const five_cues = """
  Number,Title,Minutes,Parts ready,Horn,Violin
  1m1,Main Title,90,2027-01-04,4,8
  1m2,The Chase,60,2027-01-04,4,8
  2m1,The Letter,80,2027-01-04,,6
  2m2,Nightfall,60,2027-01-04,,6
  2m3,Fanfare,5,2027-01-04,4,
  """

test "the README's example goes from a cue sheet to call lists" {
  tab = open_tab("/")
  tab.click("start your own plan")
  for _ in 0..2 {
    tab.click("Add session")
    tab.click("Save")
  }

  expect tab.texts(css(".when")) == ["Mon, Mar 1 · 10:00–14:00", "Tue, Mar 2 · 10:00–14:00"]
  paste_sheet(tab, five_cues)
  expect tab.texts(css("dialog .alert")) == ["This adds 5 cues and updates 0."]
  tab.click("Import")

  tab.click(role(:tab, "Sessions"))
  take_better_plan(tab)
  expect titles_in(tab, "Session 1") == ["The Letter", "Nightfall"]
  expect titles_in(tab, "Session 2") == ["Fanfare", "Main Title", "The Chase"]
  expect figures(tab)[..2] == ["$8,903.71", "18"]

  tab.click(css(".cue b", text: "Fanfare"))
  tab.click(role(:radio, "Session 1"))
  tab.click("Save")
  expect total(tab) == "$10,107.30"
  card = "2m3 Fanfare brings in the whole brass section"
  expect tab.texts(in_row(card, css("footer b"))) == ["Saves $1,203.59"]
  tab.click(in_row(card, "Move to Session 2"))

  expect (cost_of(tab, "Session 1"), cost_of(tab, "Session 2")) == ("$3,230.70", "$5,673.01")
  tab.click(role(:tab, "Call lists"))
  expect rows_of(tab, `.call-list[aria-label="Session 2"]`)[0]
    == "Horn 1|10:00|13:05|2 h 35 min|0 min|3 h 15 min|$421.04"
  expect tab.is_enabled("Print") and tab.is_enabled("Download for payroll")
}
