// The call lists, which print with each session starting a new sheet.
import browser
import icons { Icon }
import locale
import extra/data_table
import ../desk
import ../rules/agenda { Agenda }
import ../rules/calls { Call }
import ../rules/words
import ./picker { Picker }

// A list that's pinned up in the studio shouldn't say what everyone earns.
var shows_fees = true

live agendas = picker.agendas.filter(day => not day.cues.is_empty())

fn download() {
  desk.catch_up()
  Files.download(File([calls.as_csv(@agendas)], "{desk.current.title} call lists.csv"))
}

pub view CallLists() {
  live waiting = desk.current.cues_in(none).size

  <div class="screen call-lists">
    <div class="toolbar">
      <Picker/>
      <div class="row">
        <label><input type="checkbox" checked={edit @shows_fees}/>"Show fees"</label>
        <button class="small" disabled={@agendas.is_empty()} on.click={download()}>
          <Icon name={icons.download}/>"Download for payroll"
        </button>
        <button class="small primary" disabled={@agendas.is_empty()} on.click={Window.print()}>
          <Icon name={icons.printer}/>"Print"
        </button>
      </div>
    </div>
    if @agendas.is_empty() {
      <p class="empty">"A session has a call list once it has some cues."</p>
    } else if @waiting > 0 {
      <p class="alert warning waiting">
        "These lists leave out {@waiting.with_noun("cue that isn't", "cues that aren't")} placed yet."
      </p>
    }
    for day in @agendas key day.session.id { <CallList day={day}/> }
  </div>
}

view CallList(day: Agenda) {
  <section class="sheet call-list" aria-label={day.session.name}>
    <header>
      <hgroup>
        <p>"{desk.current.title} · Call list"</p>
        <h2>{day.session.name}</h2>
      </hgroup>
      <p class="date">
        "{locale.date(day.session.date, :full)}, {words.clock(day.session, 0)}–{words.clock(day.session, day.bill.running_time)}"
      </p>
    </header>
    if day.minutes_over() > 0 {
      <p class="danger">
        "This runs {words.length(day.minutes_over())} past the time that the room is free."
      </p>
    }
    <RunningOrder day={day}/>
    <Players day={day}/>
    if @shows_fees { <Totals day={day}/> }
  </section>
}

view RunningOrder(day: Agenda) {
  <ol class="order" aria-label="Running order">
    for slot in day.slots key slot.cue.id {
      <li>
        <time>{words.clock(day.session, slot.start)}</time>
        " {slot.cue.name()}"
        if not slot.cue.is_ready_for(day.session) {
          <span class="danger">" (parts not ready)"</span>
        }
      </li>
    }
  </ol>
}

view Players(day: Agenda) {
  live lines = calls.calls(day.bill)
  live has_names = @lines.any(line => not line.player.is_empty())
  live has_doubles = @lines.any(line => not line.doubles.is_empty())
  live has_extras = @lines.any(line => line.total != line.fee)
  live is_itemized = @has_doubles or (@shows_fees and @has_extras)
  live columns = [
    data_table.column("chair", "Chair", sortable: false, width: 120, cell_class: "wrap"),
    data_table.column("player", "Player", hidden: not @has_names, cell_class: "wrap"),
    data_table.column("doubles", "Doubles", hidden: not @has_doubles, cell_class: "wrap"),
    data_table.column("call", "Call", width: 80),
    data_table.column("release", "Release", width: 104),
    data_table.column("playing", "Playing", width: 100),
    data_table.column("idle", "Idle", width: 100),
    data_table.column("paid", "Paid for", hidden: not @shows_fees, width: 100),
    data_table.column("fee", "Fee", hidden: not @shows_fees, width: 100),
    extra_column("extras.premium", "Principal", @lines.any(line => line.extras.premium > 0.00)),
    extra_column("extras.doubling", "Doubling", @lines.any(line => line.extras.doubling > 0.00)),
    extra_column("extras.cartage", "Cartage", @lines.any(line => line.extras.cartage > 0.00)),
    extra_column("extras.on_costs", "On-costs", @lines.any(line => line.extras.on_costs > 0.00)),
    extra_column("total", "Total", @has_extras),
  ]
  live table = data_table.table(@lines, line => line.chair, @columns, is_paged: false)

  <data_table.Table
    table={@table}
    label="Players in {day.session.name}"
    class.itemized={@is_itemized}
    class.pin-first={@is_itemized}
    cards={@is_itemized}
    empty="Its cues have no players yet."
  >
    view cell(line, field) { {cell_text(day, line, field)} }
  </data_table.Table>
}

fn extra_column(field: Str, label: Str, is_used: Bool) -> data_table.Column {
  data_table.column(field, label, hidden: not (@shows_fees and is_used))
}

fn cell_text(day: Agenda, line: Call, field: Str) -> Text {
  match field {
    "chair" => line.chair
    "player" => line.player
    "doubles" => line.doubles
    "call" => words.clock(day.session, line.call)
    "release" => words.clock(day.session, line.release)
    "playing" => words.length(line.playing)
    "idle" => words.length(line.idle)
    "paid" => line.paid.map(minutes => words.length(minutes)) else "Agreed"
    "fee" => desk.money(line.fee)
    "extras.premium" => desk.money(line.extras.premium)
    "extras.doubling" => desk.money(line.extras.doubling)
    "extras.cartage" => desk.money(line.extras.cartage)
    "extras.on_costs" => desk.money(line.extras.on_costs)
    else => desk.money(line.total)
  }
}

view Totals(day: Agenda) {
  live bill = day.bill

  <dl class="totals">
    <dt>{@bill.players().with_noun("player", "players")}</dt>
    <dd>{desk.money(@bill.total - @bill.room_fee)}</dd>
    <dt>"Room, {words.length(desk.current.terms.room_minutes(@bill.running_time))}"</dt>
    <dd>{desk.money(@bill.room_fee)}</dd>
    <dt>"Total"</dt>
    <dd>{desk.money(@bill.total)}</dd>
  </dl>
}
