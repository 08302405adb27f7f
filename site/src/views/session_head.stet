// The top of a session's column: when it is, what it costs and how full it is.
import icons { Icon }
import ../desk
import ../editing
import ../rules/agenda { Agenda }
import ../rules/words
import ./stage { Stage }

pub view SessionHead(day: Agenda) {
  live session = day.session
  live bill = day.bill
  live is_over = day.minutes_over() > 0

  <header>
    <h2>{@session.name}</h2>
    <button
      class="ghost icon small"
      aria-label="Edit {@session.name}"
      data-tip={if @session.is_locked { "Locked" } else { "Edit" }}
      on.click={editing.open(:session(@session))}
    >
      <Icon name={if @session.is_locked { icons.lock } else { icons.pencil }}/>
    </button>
    <p class="when">
      "{desk.day(@session.date)} · {words.clock(@session, 0)}–{words.clock(@session, @session.length)}"
    </p>
    if desk.current.cues.any(cue => cue.players() > 0) { <Stage day={day}/> }
    <p class="cost">{desk.money(@bill.total)}</p>
    <p class="hired">
      "{@bill.players().with_noun("player", "players")} · {words.length(@bill.idle())} idle"
    </p>
    <div class="gauge" class.over={@is_over}>
      <div style.width="{min(100, @bill.running_time * 100 / @session.length)}%"></div>
    </div>
    <p class="room" class.danger={@is_over}>
      if day.cues.is_empty() {
        "Empty, so it costs nothing"
      } else if @is_over {
        "Runs {words.length(day.minutes_over())} over"
      } else {
        "Ends {words.clock(@session, @bill.running_time)}, {words.length(day.spare_minutes())} spare"
      }
    </p>
    if agenda.clash(@session, desk.sessions) is some(other) {
      <p class="clash danger">"Overlaps {other.name}"</p>
    }
    if @session.has_passed(desk.today) {
      <p class="passed">"Its day has passed, so suggestions leave it alone."</p>
    }
  </header>
}
