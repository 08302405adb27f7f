// Writes the cue sheet that she downloads. This is only tested.
import csv
import ../chairs
import ../plan { Plan }
import ../score { Cue, Instrument }

pub fn write_sheet(plan: Plan) -> Text {
  instruments = plan.instruments_in_score_order()
  var out = csv.Writer.for_people(',', [:words, :words])
  names = instruments.flat_map(one => [one.name] + one.doubles.map(double => one.heading(double)))
  out.write_row(["Number", "Title", "Minutes", "Parts ready"] + names)
  for cue in plan.cues {
    ready = cue.parts_ready.map(day => "{day}") else ""
    players = instruments.flat_map(one => cells_for(cue, one))
    out.write_row([cue.slate, cue.title, "{cue.minutes}", ready] + players)
  }

  // Excel needs this mark, or it garbles accents.
  "\u{feff}{out.take_text()}"
}

fn cells_for(cue: Cue, instrument: Instrument) -> List<Text> {
  count = if cue.need(instrument.id) == 0 { "" } else { "{cue.need(instrument.id)}" }
  [count] + instrument.doubles.map(double => chairs.write(cue.chairs_on(instrument.id, double.id)))
}
