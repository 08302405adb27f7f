import test_tabs { css }
import ../rules/fixtures { alphorn, doubled }
import ../pages { enter, figures, open_rates, total, two_days, with_doubles }

with test_tabs

// With an hour's minimum, two horns and three violins stay for 80 minutes. The others, six horns
// and five violins, stay for less than the hour and get $900 among them.
test "each of the terms of pay changes the total" {
  tab = open_rates(two_days())
  enter(tab, "Minimum booking", "60")
  expect total(tab) == "$1,565.00"
  enter(tab, "Overtime pays", "200")
  expect total(tab) == "$1,660.00"
  enter(tab, "Extra time is billed by", "20")
  expect total(tab) == "$1,533.34"
  enter(tab, "Extra time is billed by", "5")
  tab.click("Players are paid for breaks")
  expect total(tab) == "$1,406.68"
}

test "the room is billed for its minimum, or for the time that's used" {
  tab = open_rates(two_days())
  enter(tab, "Room rate", "100.50")
  expect total(tab) == "$4,443.00"
  enter(tab, "Room minimum", "60")
  expect total(tab) == "$4,141.50"
}

test "on-costs are added to what the players get" {
  tab = open_rates(two_days())
  enter(tab, "On-costs", "21.35")
  expect total(tab) == "$4,659.84"
}

test "a first double and a further one each have their own percentage" {
  var plan = with_doubles()
  plan.save_cue(doubled(plan.cues[0], alphorn, [1, 2]))
  tab = open_rates(plan)

  // Two horns on $300 have a first double, and one of them has another.
  expect total(tab) == "$4,200.00"
  enter(tab, "First double pays", "10")
  expect total(tab) == "$3,960.00"
  enter(tab, "Each further double pays", "200")
  expect total(tab) == "$4,500.00"
}

test "the break rule moves the cues, and calling everyone at the start leaves more idle" {
  tab = open_rates(two_days())
  enter(tab, "Break after every", "30")
  enter(tab, "A break lasts", "5")
  tab.click("Call each player for their first cue")
  expect figures(tab)[2] == "3 h 15 min"
  tab.click("Sessions")
  expect tab.texts(css(".session .time"))[..2] == ["10:00 · 40 min", "10:45 · 30 min"]
}

test "an entry that makes no sense changes nothing" {
  tab = open_rates(two_days())
  (field, text) = each(
    ("Break after every", "0"),
    ("Overtime pays", "50"),
    ("Room rate", "1.005"),
    ("First double pays", "201"),
    ("Each further double pays", "-1"),
    ("On-costs", "21.355"),
    ("On-costs", "100.01"),
    ("Minimum booking", ""),
    ("Film title", " "),
  )
  enter(tab, field, text)
  expect tab.is_disabled("Undo")
}

test "the title and the currency are hers to choose" {
  tab = open_rates(two_days())
  enter(tab, "Film title", "North Light")
  tab.type("Currency", "Euros")
  expect tab.texts(css("h1")) == ["North Light"] and total(tab) == "€3,840.00"
}
