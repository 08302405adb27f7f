// The dialog in which a session is added or changed.
import time { Date, TimeOfDay }
import widgets/toasts
import ../desk
import ../editing
import ../rules/score { Session }
import ../rules/terms { Length, minutes_in_a_day }
import ./editor { Editor }

const ms_in_a_minute = 60_000
const usual_start = 10 * 60
const usual_end = 14 * 60

fn time_of(minute: Int) -> TimeOfDay {
  TimeOfDay.from_ms_since_midnight(minute % minutes_in_a_day * ms_in_a_minute)
}

fn minute_of(moment: TimeOfDay) -> Int { moment.ms_since_midnight() / ms_in_a_minute }

// A new session is likeliest to be on the day after the last one.
fn next_day() -> Date { desk.sessions.last()?.date.plus_days(1) else desk.today }

pub view SessionEditor(session: Session?) {
  var name: Text = session?.name else "Session {desk.sessions.size + 1}"
  var date: Date? = session?.date else next_day()
  var starts: TimeOfDay? = time_of(session?.start else usual_start)
  var ends: TimeOfDay? = time_of(session.map(it => it.start + it.length) else usual_end)
  var is_locked = session?.is_locked else false
  var problem: Text? = none

  fn save() {
    (some(day), some(from), some(to)) = (@date, @starts, @ends) else return

    // An end that's earlier than the start is on the next day.
    length = Length.of((minute_of(to) - minute_of(from)).floor_mod(minutes_in_a_day)) else {
      @problem = "It can't end when it starts."
      return
    }

    if @name.is_blank() {
      @problem = "Give the session a name."
      return
    }

    id = session?.id else desk.new_id()
    finished = Session {
      id,
      name: @name.trim(),
      date: day,
      start: minute_of(from),
      length,
      is_locked: @is_locked,
    }

    desk.change(plan => plan.save_session(finished))
    editing.close()
  }

  fn remove() {
    saved = session else return
    desk.change(plan => plan.remove_session(saved.id))
    toasts.show("Removed {saved.name}. Its cues are waiting to be placed.")
    editing.close()
  }

  <Editor
    title={if session is none { "New session" } else { "Edit session" }}
    problem={@problem}
    can_remove={session is not none}
    on.save={save()}
    on.remove={remove()}
  >
    <label>"Name" <input autofocus value={edit @name}/></label>
    <label>"Date" <input type="date" required value={edit @date}/></label>
    <div class="pair">
      <label>"Starts at" <input type="time" required value={edit @starts}/></label>
      <label>"Room is free until" <input type="time" required value={edit @ends}/></label>
    </div>
    <label>
      <input type="checkbox" checked={edit @is_locked}/>"Lock it, so no suggestion changes it"
    </label>
  </Editor>
}
