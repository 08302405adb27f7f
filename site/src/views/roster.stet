// The instruments that can be hired, with their rates.
import fields
import icons { Icon }
import extra/data_table
import ../desk
import ../editing
import ../rules/terms { Money }

data Row {
  id: Int,
  name: Text,
  family: Text,
  rate: Money,
  minimum: Money,
  agreed_fee: Money?,
  players: Text,
}

Row is fields.Fields

live rows = desk.current.instruments_in_score_order().map(one => Row {
  id: one.id,
  name: one.name,
  family: one.family.label,
  rate: one.rate,
  minimum: desk.current.terms.fee(one.rate, 0),
  agreed_fee: one.agreed_fee,
  players: one.players.join(", "),
})

fn open(id: Int) {
  editing.open(:instrument(desk.current.instruments.first_where(one => one.id == id)))
}

pub view Roster() {
  live has_agreed_fees = @rows.any(row => row.agreed_fee is not none)
  live columns = [
    data_table.column("name", "Instrument"),
    data_table.column("family", "Family", width: 108),
    data_table.column("rate", "An hour", width: 108),
    data_table.column("minimum", "Minimum fee"),
    data_table.column("agreed_fee", "Agreed fee", hidden: not @has_agreed_fees),
    data_table.column("players", "Players", sortable: false, width: 152, cell_class: "wrap"),
  ]
  live table = data_table.table(@rows, row => "{row.id}", @columns, is_paged: false)

  <section class="sheet">
    <header>
      <h2>"Instruments and rates"</h2>
      <button class="small" on.click={editing.open(:instrument(none))}>
        <Icon name={icons.plus}/>"Add instrument"
      </button>
    </header>
    <data_table.Table
      table={@table}
      label="Instruments"
      empty="Add the instruments that the score needs."
    >
      view cell(row, field) {
        match field {
          "name" => <button class="link" aria-label="Edit {row.name}" on.click={open(row.id)}>
            {row.name}
          </button>
          "rate" => "{desk.money(row.rate)}"
          "minimum" => "{desk.money(row.minimum)}"
          "agreed_fee" => "{row.agreed_fee.map(fee => desk.money(fee)) else ""}"
          else => "{@table.cell_text(row, field)}"
        }
      }
    </data_table.Table>
  </section>
}
