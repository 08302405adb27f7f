// The studio's terms. Each takes effect as soon as it's entered.
import ../desk
import ../rules/terms { Currency, Terms }

fn set(make_change: pure fn(edit Terms)) { desk.change(plan => make_change(edit plan.terms)) }

fn rename(title: Str) {
  if not title.is_blank() { desk.change(plan => plan.title = title.trim()) }
}

pub view TermsForm() {
  live now = desk.current.terms

  <div class="terms">
    <section>
      <h2>"The film"</h2>
      <div class="pair">
        <label>"Film title" <input value={desk.current.title} on.change={rename(value)}/></label>
        <label>
          "Currency"
          <select value={@now.currency} on.change={set(it => it.currency = value)}>
            for one in Currency.all { <option value={one.name}>{one.label}</option> }
          </select>
        </label>
      </div>
    </section>
    <section>
      <h2>"Players' pay"</h2>
      <div class="pair">
        <Field label="Minimum booking" unit="min">
          <input
            inputmode="numeric"
            aria-label="Minimum booking"
            value={@now.minimum_booking}
            on.change={set(it => it.minimum_booking = value)}
          />
        </Field>
        <Field label="Overtime pays" unit="%">
          <input
            inputmode="numeric"
            aria-label="Overtime pays"
            value={@now.overtime_percent}
            on.change={set(it => it.overtime_percent = value)}
          />
        </Field>
        <Field label="Extra time is billed by" unit="min">
          <input
            inputmode="numeric"
            aria-label="Extra time is billed by"
            value={@now.overtime_step}
            on.change={set(it => it.overtime_step = value)}
          />
        </Field>
      </div>
      <label>
        <input
          type="checkbox"
          checked={@now.calls_are_staggered}
          on.change={set(it => it.calls_are_staggered = checked)}
        />
        "Call each player for their first cue"
      </label>
      <p>
        "Overtime is any time past the minimum booking. Without the tick, everyone is called for the start."
      </p>
    </section>
    <section>
      <h2>"Extras"</h2>
      <div class="pair">
        <Field label="First double pays" unit="%">
          <input
            inputmode="numeric"
            aria-label="First double pays"
            value={@now.first_double}
            on.change={set(it => it.first_double = value)}
          />
        </Field>
        <Field label="Each further double pays" unit="%">
          <input
            inputmode="numeric"
            aria-label="Each further double pays"
            value={@now.further_double}
            on.change={set(it => it.further_double = value)}
          />
        </Field>
        <Field label="On-costs" unit="%">
          <input
            inputmode="decimal"
            aria-label="On-costs"
            value={@now.on_cost_percent}
            on.change={set(it => it.on_cost_percent = value)}
          />
        </Field>
      </div>
      <p>
        "A double pays a share of the player's fee. On-costs are pension and payroll charges, on the fee, premium and doubling. Each instrument has its own premium, cartage and doubles."
      </p>
    </section>
    <section>
      <h2>"Breaks"</h2>
      <div class="pair">
        <Field label="Break after every" unit="min">
          <input
            inputmode="numeric"
            aria-label="Break after every"
            value={@now.break_after}
            on.change={set(it => it.break_after = value)}
          />
        </Field>
        <Field label="A break lasts" unit="min">
          <input
            inputmode="numeric"
            aria-label="A break lasts"
            value={@now.break_length}
            on.change={set(it => it.break_length = value)}
          />
        </Field>
      </div>
      <label>
        <input
          type="checkbox"
          checked={@now.breaks_are_paid}
          on.change={set(it => it.breaks_are_paid = checked)}
        />
        "Players are paid for breaks"
      </label>
    </section>
    <section>
      <h2>"The room"</h2>
      <div class="pair">
        <Field label="Room rate" unit="an hour">
          <input
            inputmode="decimal"
            aria-label="Room rate"
            value={@now.room_rate}
            on.change={set(it => it.room_rate = value)}
          />
        </Field>
        <Field label="Room minimum" unit="min">
          <input
            inputmode="numeric"
            aria-label="Room minimum"
            value={@now.room_minimum}
            on.change={set(it => it.room_minimum = value)}
          />
        </Field>
      </div>
      <p>"The room is billed for the time that a session runs. An empty session costs nothing."</p>
    </section>
  </div>
}

view Field(label: Str, unit: Str, children: view()) {
  <label>{label} <span class="input">children() <span>{unit}</span></span></label>
}
