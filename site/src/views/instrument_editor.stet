// The dialog in which an instrument is added or changed.
import unicode
import ../desk
import ../editing
import ../rules/score { Family, Instrument }
import ../rules/terms { Rate, Share }
import ./editor { Editor }

pub view InstrumentEditor(instrument: Instrument?) {
  var name: Text = instrument?.name else ""
  var family: Family = instrument?.family else :woodwind
  var rate: Rate? = instrument?.rate
  var premium: Share? = instrument?.premium else 0
  var cartage: Rate? = instrument?.cartage else 0.00
  var players: Text = instrument?.players.join("\n") else ""
  var problem: Text? = none

  fn save() {
    (some(hourly), some(share), some(transport)) = (@rate, @premium, @cartage) else return
    id = instrument?.id else desk.new_id()
    @problem = name_problem(@name, id)
    if @problem is not none { return }

    // A blank line keeps a chair open, so that the names below it stay in their own chairs.
    names = @players.trim_end().lines().map(line => Text(line.trim()))
    finished = Instrument {
      id,
      name: @name.trim(),
      family: @family,
      rate: hourly,
      players: names,
      premium: share,
      cartage: transport,
      doubles: instrument?.doubles else [],
    }

    desk.change(plan => plan.save_instrument(finished))
    editing.close()
  }

  fn remove() {
    saved = instrument else return
    desk.change(plan => plan.remove_instrument(saved.id)) catch _ {
      users = desk.current.cues.count(cue => cue.needs.has(saved.id))
      @problem = "It can't be removed, since it plays in {users.with_noun("cue", "cues")}."
      return
    }

    editing.close()
  }

  <Editor
    title={if instrument is none { "New instrument" } else { "Edit instrument" }}
    problem={@problem}
    can_remove={instrument is not none}
    on.save={save()}
    on.remove={remove()}
  >
    <label>"Name" <input autofocus value={edit @name}/></label>
    <div class="pair">
      <label>
        "Family"
        <select value={edit @family}>
          for one in Family.all { <option value={one.name}>{one.label}</option> }
        </select>
      </label>
      <label>"Hourly rate" <input inputmode="decimal" required value={edit @rate}/></label>
      <label>
        "Principal's premium"
        <span class="input">
          <input
            inputmode="numeric"
            aria-label="Principal's premium"
            required
            value={edit @premium}
          />
          <span>"%"</span>
        </span>
        <small>"On top of the first chair's fee."</small>
      </label>
      <label>
        "Cartage"
        <input inputmode="decimal" aria-label="Cartage" required value={edit @cartage}/>
        <small>"For each chair, once a day."</small>
      </label>
    </div>
    <label>
      "Players' names"
      <textarea aria-label="Players' names" rows="3" value={edit @players}></textarea>
      <small>"One on each line, from the first chair down. They go on the call lists."</small>
    </label>
  </Editor>
}

// Call lists and cue sheets know an instrument by its name, so no two may share one.
fn name_problem(name: Str, id: Int) -> Text? {
  if name.is_blank() { return "Give the instrument a name." }
  key = unicode.name_key(name)
  twin =
    try desk.current.instruments.first_where(it => it.id != id and unicode.name_key(it.name) == key)
  "There's already one called {twin.name}."
}
