// The dialog in which a cue is added or changed.
import time { Date }
import widgets/toasts
import ../desk
import ../editing
import ../rules/chairs
import ../rules/prospects
import ../rules/score { Count, Cue, Double, Doubling, Family, Instrument, Session }
import ../rules/terms { Length, Money }
import ./editor { Editor }
import ./phrases

data Need { instrument: Instrument, count: Count? }

fn Need.is_filled(self) -> Bool { (@count else 0) > 0 }

fn needs_of(cue: read Cue?) -> List<Need> {
  desk.current.instruments.map(instrument => Need {
    instrument,
    count: cue?.needs.get(instrument.id),
  })
}

// `chairs` is as she has typed it.
data DoubleField { instrument: Instrument, double: Double, chairs: Text }

fn DoubleField.heading(self) -> Text { @instrument.heading(@double) }

fn doubles_of(cue: read Cue?) -> List<DoubleField> {
  desk.current.instruments_in_score_order().flat_map(instrument => {
    instrument.doubles.map(double => DoubleField {
      instrument,
      double,
      chairs: chairs.write(cue?.chairs_on(instrument.id, double.id) else []),
    })
  })
}

// Returns none if a field can't be read.
fn doublings_in(fields: [DoubleField]) -> Set<Doubling>? {
  var doublings = Set<Doubling>()
  for field in fields {
    for chair in try chairs.parse(field.chairs) {
      doublings.add(Doubling { instrument: field.instrument.id, double: field.double.id, chair })
    }
  }

  doublings
}

// Says so if the plan no longer has an instrument, or this double of it, as the dialog shows it. A
// removed one's id may have gone to another, so this goes by its name too.
fn problem_if_gone(instrument: Instrument, double: Double? = none) -> Text? {
  is_listed = desk.current.instruments.any(
    one => one.id == instrument.id and match double {
      some(played) => one.doubles.has(played)
      none => one.name == instrument.name
    }
  )

  name = double.map(played => instrument.heading(played)) else instrument.name
  if is_listed { none } else { "{name} has been removed or renamed in another tab." }
}

// The first thing that she has to mend before the cue can be saved.
fn first_problem(draft: Cue?, needs: [Need], doubles: [DoubleField]) -> Text? {
  for field in doubles {
    typed = chairs.parse(field.chairs)
      else return "{field.heading()} needs distinct chairs with spaces between, like 1 2."
    if typed.is_empty() { continue }
    if problem_if_gone(field.instrument, double: field.double) is some(problem) { return problem }
  }

  if (try draft).title.is_empty() { return "Give the cue a title." }
  needs.filter(it => it.is_filled()).filter_map(it => problem_if_gone(it.instrument)).first()
}

pub view CueEditor(cue: Cue?) {
  var slate: Text = cue?.slate else ""
  var title: Text = cue?.title else ""
  var minutes: Length? = cue?.minutes else 15
  var parts_ready: Date? = cue?.parts_ready
  var needs = needs_of(cue)
  var doubles = doubles_of(cue)
  var session: Int? = cue?.session
  var is_pinned = cue?.is_pinned else false
  var problem: Text? = none

  live draft: Cue? = if @minutes is some(length) and doublings_in(@doubles) is some(doublings) {
    Cue {
      id: cue?.id else desk.current.unused_id(),
      slate: @slate.trim(),
      title: @title.trim(),
      minutes: length,
      needs: Map.of(@needs.filter(it => it.is_filled()), it => (it.instrument.id, it.count else 0)),
      parts_ready: @parts_ready,
      session: @session,
      is_pinned: @is_pinned,
      doublings,
    }
  } else {
    none
  }

  fn save() {
    @problem = first_problem(@draft, @needs, @doubles)
    if @problem is not none { return }

    finished = Cue { ..(@draft else return), id: cue?.id else desk.new_id() }
    today = copy desk.today
    desk.change(plan => plan = prospects.with_cue(plan, today, finished)) catch e {
      @problem = match e {
        :unused_chair(double, chair) => chairs.unused(double, chair)
        :no_such_session => "Its session has been removed in another tab."

        // The plan only refuses a cue for its session, its instruments or its doubles. The dialog
        // has just caught up with other tabs, and `first_problem` has found the last two listed.
        else => panic("the cue's instruments and doubles are the plan's own")
      }

      return
    }

    editing.close()
  }

  fn remove() {
    saved = cue else return
    desk.change(plan => plan.remove_cue(saved.id))
    toasts.show("Removed {saved.name()}. Undo brings it back.")
    editing.close()
  }

  <Editor
    title={if cue is none { "New cue" } else { "Edit cue" }}
    problem={@problem}
    can_remove={cue is not none}
    is_wide
    on.save={save()}
    on.remove={remove()}
  >
    <div class="facts">
      <label>"Number" <input placeholder="2m4" value={edit @slate}/></label>
      <label>"Title" <input autofocus value={edit @title}/></label>
      <label>"Minutes to record" <input inputmode="numeric" required value={edit @minutes}/></label>
      <label>
        "Parts ready on"
        <input type="date" aria-describedby="parts-hint" value={edit @parts_ready}/>
      </label>
      <small id="parts-hint" class="muted">
        if @parts_ready is none { "The cue won't be suggested until its parts have a date." }
      </small>
    </div>
    <div class="halves">
      <Players needs={edit @needs} doubles={edit @doubles}/>
      <fieldset class="homes">
        <legend>"Session"</legend>
        for one in desk.sessions {
          <Home
            session={one}
            draft={@draft}
            is_chosen={@session == one.id}
            on.choose={@session = one.id}
          />
        }
        <label>
          <input type="radio" name="home" checked={@session is none} on.change={@session = none}/>
          "Not placed yet"
        </label>
        <label class="pin">
          <input type="checkbox" checked={edit @is_pinned}/>
          "Pin it, so suggestions keep it in its session"
        </label>
      </fieldset>
    </div>
  </Editor>
}

view Players(edit needs: List<Need>, edit doubles: List<DoubleField>) {
  fn copy_players(id: Str) {
    other = desk.current.cue(id.to_int() else return) else return
    (@needs, @doubles) = (needs_of(other), doubles_of(other))
  }

  <fieldset>
    <legend>"Players"</legend>
    for family in Family.all if @needs.any(it => it.instrument.family == family) {
      <div class="family" data-family={family.name}>
        for at, need in @needs if need.instrument.family == family key need.instrument.id {
          <label>
            {need.instrument.name} <input inputmode="numeric" value={edit @needs[at].count}/>
          </label>
        }
      </div>
    }
    if not @doubles.is_empty() {
      <small id="doubles-hint" class="muted">"The chairs that play each double, like 1 2"</small>
      <div class="doubles">
        for at, field in @doubles key (field.instrument.id, field.double.id) {
          <label data-family={field.instrument.family.name}>
            {field.heading()}
            <input aria-describedby="doubles-hint" value={edit @doubles[at].chairs}/>
          </label>
        }
      </div>
    }
    if not desk.current.cues.is_empty() {
      <select aria-label="Copy the players of" value="" on.change={copy_players(value)}>
        <option value="">"Copy the players of…"</option>
        for other in desk.current.cues { <option value="{other.id}">{other.name()}</option> }
      </select>
    }
  </fieldset>
}

view Home(session: Session, draft: Cue?, is_chosen: Bool, on.choose) {
  <label>
    <input
      type="radio"
      name="home"
      aria-label={session.name}
      checked={is_chosen}
      on.change={on.choose()}
    />
    <span>{session.name} <small>{desk.day(session.date)}</small></span>
    <span class="prospect">
      match prospect_of(draft, session) {
        some(:home(saving)) => <span class="muted">
          "here now"
          if saving != 0.00 { " · " <Price saving={saving}/> }
        </span>
        some(:open(saving)) => <Price saving={saving}/>
        some(:blocked(obstacle)) => <span class="danger">{phrases.excuse(obstacle)}</span>
        none => {}
      }
    </span>
  </label>
}

view Price(saving: Money) {
  <b class.success={saving > 0.00}>{phrases.money_effect(saving)}</b>
}

// There's none while the form is incomplete, or out of date.
fn prospect_of(draft: Cue?, session: Session) -> prospects.Prospect? {
  if editing.is_out_of_date { return none }
  prospects.prospect(desk.current, desk.today, try draft, session.id) catch _ { return none }
}
