// The sessions side by side, each with its cues in running order, to be dragged among them.
import icons { Icon }
import extra/sortable
import ../desk
import ../editing
import ../rules/agenda { Agenda }
import ../rules/burden { burdens }
import ./stage { StageKey }
import ./suggestions { Suggestions }
import ./cue_card { Card, CueCard }
import ./session_head { SessionHead }

// The first list has the cues that aren't placed, and then there's one for each session.
live lists: List<List<Card>> =
  [desk.current.cues_in(none).map(cue => Card { cue })] + desk.agendas.map(cards_of)

fn cards_of(day: Agenda) -> List<Card> {
  found = burdens(day)
  day.slots.map(slot => Card {
    cue: slot.cue,
    session: day.session,
    start: slot.start,
    guest_count: found.first_where(it => it.cue.id == slot.cue.id)?.players() else 0,
  })
}

fn drop(move: sortable.Move<Int>) {
  session: Int? = if move.to.list == 0 { none } else { desk.sessions[move.to.list - 1].id }
  desk.change(plan => plan.place(move.id, session, before: move.before))
}

pub view Board() {
  live board =
    sortable.board(@lists, card => card.cue.id, card => card.cue.name(), on.move: drop(value))

  <div class="board">
    <Toolbar/>
    <div class="sessions">
      if desk.sessions.is_empty() {
        <p class="empty">
          "There are no sessions yet. Add one for each time that you have the studio."
        </p>
      }
      for at, day in desk.agendas key day.session.id {
        <section class="session" aria-label={day.session.name}>
          <SessionHead day={day}/>
          <sortable.Column
            board={@board}
            index={at + 1}
            label="Cues in {day.session.name}"
            class="cues"
          >
            view row(card) { <CueCard card={card}/> }
          </sortable.Column>
        </section>
      }
    </div>
    <aside>
      <section class="tray">
        <h2>"Not placed yet"</h2>
        <sortable.Column board={@board} index={0} label="Cues not placed yet" class="cues">
          view row(card) { <CueCard card={card}/> }
        </sortable.Column>
      </section>
      <Suggestions/>
    </aside>
  </div>
}

view Toolbar() {
  <div class="toolbar">
    <StageKey/>
    <div class="row">
      <button class="small" on.click={editing.open(:cue(none))}>
        <Icon name={icons.plus}/>"Add cue"
      </button>
      <button class="small" on.click={editing.open(:session(none))}>
        <Icon name={icons.plus}/>"Add session"
      </button>
    </div>
  </div>
}
