// The orchestra from above, with the seats that a session hires filled in.
import ../desk
import ../rules/agenda { Agenda }
import ../rules/score { Family }
import ../rules/seating { Chair, Seating }

// A small band is drawn on a stage of this size, so that its seats aren't huge.
const least_radius = 6

live stage = Seating(desk.current)

pub view Stage(day: Agenda) {
  live radius = max(@stage.radius, least_radius)
  live roll = day.bill.sections
    .filter(it => not it.bookings.is_empty())
    .map(it => "{it.instrument.name} {it.bookings.size}")
    .join(", ")

  <svg
    class="stage"
    viewBox="{-@radius} {-@radius} {2 * @radius} {@radius + 1}"
    role="img"
    aria-label="Hired: {if @roll.is_empty() { "nobody" } else { @roll }}"
  >
    <rect x="-0.5" y="-0.45" width="1" height="0.9" rx="0.15"/>
    for at, seat in @stage.seats key at {
      uses = cues_using(day, seat.chair)
      <circle
        cx={seat.x}
        cy={seat.y}
        r="0.4"
        data-family={if uses > 0 { some(seat.chair.family.name) } else { none }}
        class.once={uses == 1 and day.cues.size > 1}
        data-tip={describe(seat.chair, uses)}
      />
    }
  </svg>
}

fn cues_using(day: Agenda, chair: Chair) -> Int {
  day.cues.count(cue => cue.need(chair.instrument) >= chair.number)
}

fn describe(chair: Chair, uses: Int) -> Text {
  name = desk.current.instruments.first_where(one => one.id == chair.instrument)?.name else ""
  part = if uses == 0 { "isn't hired" } else { "plays in {uses.with_noun("cue", "cues")}" }
  "{name} {chair.number} {part}"
}

pub view StageKey() {
  <ul class="key" aria-label="Key to the colors">
    for family in Family.all { <li><i data-family={family.name}></i>{family.label}</li> }
    <li><i class="once"></i>"Hired for one cue only"</li>
  </ul>
}
