import ../cue_sheet { read }
import ../fixtures { doubling_horn, plan_of, violin }

test "a heading that could be an instrument's or a double's isn't guessed at" {
  var plan = plan_of([], [])
  plan.save_instrument(Instrument { ..violin, name: "Horn/Alphorn" })
  text = "Title,Minutes,Horn,Horn/Alphorn\nA,5,2,1"
  expect read(plan, text).plan.cues[0].need(violin.id) == 1
  plan.save_instrument(doubling_horn)
  expect read(plan, text) fails Unreadable {
    reason: "More than one instrument or double is called Horn/Alphorn. Rename one first.",
  }
}
