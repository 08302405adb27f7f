// The sessions side by side, each with its cues in running order.
import ../desk
import ../rules/hiring
import ../rules/score { Cue, Session }
import ../rules/words

pub view Board() {
  <div class="sessions">
    for session in desk.sessions { <SessionColumn session={session}/> }
  </div>
}

view SessionColumn(session: Session) {
  live bill = desk.current.bill(session.id)
  live cues = desk.current.cues_in(session.id)

  <section class="session" aria-label={session.name}>
    <h2>{session.name}</h2>
    <p class="when">
      "{desk.day(session.date)} · {words.clock(session, 0)}–{words.clock(session, session.length)}"
    </p>
    <p class="cost">{desk.money(@bill.total)}</p>
    <p class="hired">
      "{@bill.players().with_noun("player", "players")} · {words.length(@bill.idle())} idle"
    </p>
    <ul>
      for at, cue in @cues {
        <li>
          "{words.clock(session, hiring.start_of(desk.current.terms, @cues, at))} {cue.name()}"
        </li>
      }
    </ul>
  </section>
}
