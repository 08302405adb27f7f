// One cue on the board.
import icons { Icon }
import ../desk
import ../editing
import ../rules/score { Cue, Family, Session }
import ../rules/words

// `start` means nothing for a cue that has no session.
pub data Card { cue: Cue, session: Session? = none, start: Int = 0, guest_count: Int = 0 }

pub view CueCard(card: Card) {
  live cue = card.cue
  live problem = parts_problem(card)

  <div class="cue" class.burden={card.guest_count > 0} on.click={editing.open(:cue(@cue))}>
    <span class="title"><small>{@cue.slate}</small> " " <b>{@cue.title}</b></span>
    if @cue.is_pinned {
      <span class="pin" role="img" aria-label="Pinned"><Icon name={icons.pin}/></span>
    }
    // A click anywhere on the card opens it. This is for the keyboard, and its click bubbles there.
    <button class="plain open" aria-label="Edit {@cue.name()}"><Icon name={icons.pencil}/></button>
    <span class="time">
      if card.session is some(session) { "{words.clock(session, card.start)} · " }
      {words.length(@cue.minutes)}
    </span>
    <Forces cue={@cue}/>
    if @problem is not none or card.guest_count > 0 {
      <span class="notes">
        if card.guest_count > 0 {
          <span class="badge warning">"{card.guest_count} hired just for this"</span>
        }
        if @problem is some(text) { <span class="badge danger">{text}</span> }
      </span>
    }
  </div>
}

fn parts_problem(card: Card) -> Text? {
  ready = card.cue.parts_ready else return "No date for parts"
  if card.cue.is_ready_for(try card.session) { return none }
  "No parts until {desk.day(ready)}"
}

// How many of each family a cue needs. A family always has the same place, so that a column of
// these reads like a score, and the odd one out is easy to see.
pub view Forces(cue: Cue) {
  <span class="forces">
    for family in Family.all {
      count =
        desk.current.instruments.sum(one => if one.family == family { cue.need(one.id) } else { 0 })
      if count > 0 {
        <span
          data-family={family.name}
          data-tip="{family.label}: {count}"
          role="img"
          aria-label="{family.label}: {count}"
        >
          "{count}"
        </span>
      } else {
        <span></span>
      }
    }
  </span>
}
