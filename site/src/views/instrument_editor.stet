// The dialog in which an instrument is added or changed.
import editing as drafting { Draft }
import icons { Icon }
import unicode
import ../desk
import ../editing
import ../rules/score { Double, Family, Instrument }
import ../rules/terms { Rate, Share }
import ./editor { Editor }

pub view InstrumentEditor(instrument: Instrument?) {
  var name: Text = instrument?.name else ""
  var family: Family = instrument?.family else :woodwind
  var rate: Rate? = instrument?.rate

  // A draft keeps text that isn't an amount. A plain optional would take it for a blank, once a
  // click elsewhere had cleared the field, and Save would then erase the fee.
  var agreed_fee = Draft.of(instrument?.agreed_fee)
  var premium: Share? = instrument?.premium else 0
  var cartage: Rate? = instrument?.cartage else 0.00
  var doubles: List<Double> = instrument?.doubles else []
  var players: Text = instrument?.players.join("\n") else ""
  var problem: Text? = none

  fn save() {
    (some(hourly), some(share), some(transport)) = (@rate, @premium, @cartage) else return
    id = instrument?.id else desk.new_id()
    @problem = name_problem(@name, id)
    if @problem is not none { return }

    if @agreed_fee.value() is none and not @agreed_fee.text().is_blank() {
      @problem = "An agreed fee must be blank, or from 0 to 100,000 in whole cents, like 1200.50."
      return
    }

    // A blank line keeps a chair open, so that the names below it stay in their own chairs.
    names = @players.trim_end().lines().map(line => Text(line.trim()))
    finished = Instrument {
      id,
      name: @name.trim(),
      family: @family,
      rate: hourly,
      agreed_fee: @agreed_fee.value(),
      players: names,
      premium: share,
      cartage: transport,
      doubles: @doubles.map(it => Double { ..it, name: unicode.trim(it.name) }),
    }

    desk.change(plan => plan.save_instrument(finished)) catch e {
      @problem = match e {
        :misnamed(double) if double.name.is_empty() => "Give each double a name."
        :misnamed(double) => "There's more than one double called {double.name}."
        :double_in_use(double) => in_use(id, double)
        else => panic("an instrument is only refused for its doubles")
      }

      return
    }

    editing.close()
  }

  // It mustn't take the id of one that she has just removed, or it would pass for that one renamed.
  fn add_double() {
    ids = (@doubles + (instrument?.doubles else [])).map(it => it.id)
    @doubles.push(Double { id: (ids.max() else 0) + 1, name: "" })
  }

  fn remove_double(id: Int) {
    desk.catch_up()
    if instrument is some(saved)
        and saved.doubles.first_where(it => it.id == id) is some(double)
        and desk.current.uses_of(saved.id, id) > 0 {
      @problem = in_use(saved.id, double)
      return
    }

    @problem = none
    @doubles.retain(it => it.id != id)
  }

  fn remove() {
    saved = instrument else return
    desk.change(plan => plan.remove_instrument(saved.id)) catch _ {
      users = desk.current.cues.count(cue => cue.needs.has(saved.id))
      @problem = "It can't be removed, since it plays in {users.with_noun("cue", "cues")}."
      return
    }

    editing.close()
  }

  <Editor
    title={if instrument is none { "New instrument" } else { "Edit instrument" }}
    problem={@problem}
    can_remove={instrument is not none}
    on.save={save()}
    on.remove={remove()}
  >
    <div class="pair">
      <label>"Name" <input autofocus value={edit @name}/></label>
      <label>
        "Family"
        <select value={edit @family}>
          for one in Family.all { <option value={one.name}>{one.label}</option> }
        </select>
      </label>
      <label>
        "Hourly rate"
        <input inputmode="decimal" aria-label="Hourly rate" required value={edit @rate}/>
        <small>
          "Even an agreed fee is made up to this, for the minimum booking or the time played."
        </small>
      </label>
      <label>
        "Agreed fee"
        <input inputmode="decimal" aria-label="Agreed fee" value={edit @agreed_fee}/>
        <small>"For each chair, in each session. Leave it blank to pay by the clock."</small>
      </label>
      <label>
        "Principal's premium"
        <span class="input">
          <input
            inputmode="numeric"
            aria-label="Principal's premium"
            required
            value={edit @premium}
          />
          <span>"%"</span>
        </span>
        <small>"On top of the first chair's fee."</small>
      </label>
      <label>
        "Cartage"
        <input inputmode="decimal" aria-label="Cartage" required value={edit @cartage}/>
        <small>"For each chair, once a day."</small>
      </label>
    </div>
    <fieldset class="doubles" tabindex="-1">
      <legend>"Doubles"</legend>
      for at, double in @doubles {
        <div>
          <input
            aria-label="Double {at + 1}"
            autofocus={double.name.is_empty()}
            value={edit @doubles[at].name}
          />
          <button
            type="button"
            class="ghost icon"
            aria-label="Remove {if double.name.is_blank() { "double {at + 1}" } else { double.name }}"
            on.click={remove_double(double.id)}
          >
            <Icon name={icons.x}/>
          </button>
        </div>
      }
      <button type="button" class="small" on.click={add_double()}>
        <Icon name={icons.plus}/>"Add a double"
      </button>
    </fieldset>
    <label>
      "Players' names"
      <textarea aria-label="Players' names" rows="3" value={edit @players}></textarea>
      <small>"One on each line, from the first chair down. They go on the call lists."</small>
    </label>
  </Editor>
}

fn in_use(instrument: Int, double: Double) -> Text {
  users = desk.current.uses_of(instrument, double.id)
  "{double.name} can't be removed, since it's played in {users.with_noun("cue", "cues")}."
}

// Call lists and cue sheets know an instrument by its name, so no two may share one.
fn name_problem(name: Str, id: Int) -> Text? {
  if name.is_blank() { return "Give the instrument a name." }
  key = unicode.name_key(name)
  twin =
    try desk.current.instruments.first_where(it => it.id != id and unicode.name_key(it.name) == key)
  "There's already one called {twin.name}."
}
