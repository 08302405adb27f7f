// The studio's terms. Each takes effect as soon as it's entered.
import ../desk
import ../rules/terms { Currency, Terms }

fn set(make_change: pure fn(edit Terms)) { desk.change(plan => make_change(edit plan.terms)) }

fn rename(title: Str) {
  if not title.is_blank() { desk.change(plan => plan.title = title.trim()) }
}

pub view TermsForm() {
  live now = desk.current.terms

  <div class="terms">
    <section>
      <h2>"The film"</h2>
      <div class="pair">
        <label>"Film title" <input value={desk.current.title} on.change={rename(value)}/></label>
        <label>
          "Currency"
          <select value={@now.currency} on.change={set(it => it.currency = value)}>
            for one in Currency.all { <option value={one.name}>{one.label}</option> }
          </select>
        </label>
      </div>
    </section>
    <section>
      <h2>"Players' pay"</h2>
      <div class="pair">
        <NumberField
          label="Minimum booking"
          unit="min"
          value={@now.minimum_booking}
          on.change={set(it => it.minimum_booking = value)}
        />
        <NumberField
          label="Overtime pays"
          unit="%"
          value={@now.overtime_percent}
          on.change={set(it => it.overtime_percent = value)}
        />
        <NumberField
          label="Extra time is billed by"
          unit="min"
          value={@now.overtime_step}
          on.change={set(it => it.overtime_step = value)}
        />
      </div>
      <label>
        <input
          type="checkbox"
          checked={@now.calls_are_staggered}
          on.change={set(it => it.calls_are_staggered = checked)}
        />
        "Call each player for their first cue"
      </label>
      <p>
        "Overtime is any time past the minimum booking. Without the tick, everyone is called for the start."
      </p>
    </section>
    <section>
      <h2>"Extras"</h2>
      <div class="pair">
        <NumberField
          label="First double pays"
          unit="%"
          value={@now.first_double}
          on.change={set(it => it.first_double = value)}
        />
        <NumberField
          label="Each further double pays"
          unit="%"
          value={@now.further_double}
          on.change={set(it => it.further_double = value)}
        />
        <NumberField
          label="On-costs"
          unit="%"
          has_decimals
          value={@now.on_cost_percent}
          on.change={set(it => it.on_cost_percent = value)}
        />
      </div>
      <p>
        "A double pays a share of the player's fee. On-costs are pension and payroll charges, on the fee, premium and doubling. Each instrument has its own premium, cartage and doubles."
      </p>
    </section>
    <section>
      <h2>"Breaks"</h2>
      <div class="pair">
        <NumberField
          label="Break after every"
          unit="min"
          value={@now.break_after}
          on.change={set(it => it.break_after = value)}
        />
        <NumberField
          label="A break lasts"
          unit="min"
          value={@now.break_length}
          on.change={set(it => it.break_length = value)}
        />
      </div>
      <label>
        <input
          type="checkbox"
          checked={@now.breaks_are_paid}
          on.change={set(it => it.breaks_are_paid = checked)}
        />
        "Players are paid for breaks"
      </label>
    </section>
    <section>
      <h2>"The room"</h2>
      <div class="pair">
        <NumberField
          label="Room rate"
          unit="an hour"
          has_decimals
          value={@now.room_rate}
          on.change={set(it => it.room_rate = value)}
        />
        <NumberField
          label="Room minimum"
          unit="min"
          value={@now.room_minimum}
          on.change={set(it => it.room_minimum = value)}
        />
      </div>
      <p>"The room is billed for the time that a session runs. An empty session costs nothing."</p>
    </section>
  </div>
}

// The field has a label of its own, or its unit would be read out as part of its name.
view NumberField(label: Str, unit: Str, has_decimals: Bool = false, ...input) {
  <label>
    {label}
    <span class="input">
      <input inputmode={if has_decimals { "decimal" } else { "numeric" }} aria-label={label} .../>
      <span>{unit}</span>
    </span>
  </label>
}
