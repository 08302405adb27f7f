// Every cue in one table, to search and to take to and from a spreadsheet.
import browser
import fields
import icons { Icon }
import time { Date }
import extra/data_table
import ../desk
import ../editing
import ../rules/sheet/writing
import ./cue_card { Forces }
import ./sheet_import { SheetImport }

data Row {
  id: Int,
  slate: Text,
  title: Text,
  minutes: Int,
  players: Int,
  ready: Date?,
  session: Text,
}

Row is fields.Fields

live rows = desk.current.cues.map(cue => Row {
  id: cue.id,
  slate: cue.slate,
  title: cue.title,
  minutes: cue.minutes,
  players: cue.players(),
  ready: cue.parts_ready,
  session: desk.current.session(cue.session)?.name else "Not placed",
})

fn download() {
  desk.catch_up()
  Files.download(File([writing.write_sheet(desk.current)], "{desk.current.title} cues.csv"))
}

pub view CueList() {
  var is_importing = false
  live columns = [
    data_table.column("slate", "Number", width: 100),
    data_table.column("title", "Title"),
    data_table.column("minutes", "Minutes", width: 110),
    data_table.column("players", "Players", width: 170),
    data_table.column("ready", "Parts ready", width: 170),
    data_table.column("session", "Session", width: 170),
  ]
  live table =
    data_table.table(@rows, row => "{row.id}", @columns, default_sort: "slate", is_paged: false)

  <section class="sheet cue-list">
    <header>
      <data_table.Search table={@table} label="Search the cues"/>
      <div class="row">
        <button class="small" on.click={@is_importing = true}>
          <Icon name={icons.clipboard_paste}/>"Import a cue sheet"
        </button>
        <button class="small" on.click={download()}>
          <Icon name={icons.download}/>"Download the cue sheet"
        </button>
        <button class="small primary" on.click={editing.open(:cue(none))}>
          <Icon name={icons.plus}/>"Add cue"
        </button>
      </div>
    </header>
    <data_table.Table
      table={@table}
      label="Cues"
      empty="There are no cues yet. Add one, or import a cue sheet."
    >
      view cell(row, field) {
        cue = desk.current.cue(row.id) else return
        match field {
          "title" => <button
            class="link"
            aria-label="Edit {cue.name()}"
            on.click={editing.open(:cue(cue))}
          >
            {cue.title}
          </button>
          "players" => <span class="players"><Forces cue={cue}/><span>"{row.players}"</span></span>
          "ready" => "{row.ready.map(day => desk.day(day)) else "No date"}"
          else => "{@table.cell_text(row, field)}"
        }
      }
    </data_table.Table>
  </section>
  if @is_importing { <SheetImport on.close={@is_importing = false}/> }
}
