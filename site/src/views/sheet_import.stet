// The dialog that takes a cue sheet, and says what it will do before it does it.
import locale
import uploads
import widgets/dialog
import ../desk
import ../rules/cue_sheet { Import }
import ../rules/short_date { DateOrder, ShortDate }

const sample =
  "Number\tTitle\tMinutes\tParts ready\tHorn\tViolin\n1m1\tMain Title\t30\t2027-03-15\t4\t14"

type Reading = blank | needs_order | refused(Text) | understood(Import)

fn reading_of(text: Str, order: DateOrder?) -> Reading {
  if text.is_blank() { return :blank }
  :understood(cue_sheet.read(desk.current, text, order: order) catch e {
    return :refused(e.reason)
  })
}

pub view SheetImport(on.close) {
  var text = ""
  var is_file_unreadable = false

  // This is for one sheet, so it's forgotten when another is pasted, chosen or begun.
  var order: DateOrder? = none
  live short = cue_sheet.first_short_date(desk.current, @text)
  live reading: Reading = if @short is not none and @order is none {
    :needs_order
  } else {
    reading_of(@text, @order)
  }

  action load(file: File) {
    queue if running

    content = await Files.read_text(file)
    @is_file_unreadable = content is none
    @text = content else ""
    @order = none
  }

  fn finish() {
    (sheet, chosen) = (copy @text, copy @order)

    // If it can't be read, the dialog stays open, and already says why.
    desk.change(plan => plan = cue_sheet.read(plan, sheet, order: chosen).plan) catch _ { return }
    on.close()
  }

  <dialog.AlertDialog class="import" role="dialog" aria-label="Import cues" on.close={on.close()}>
    <form on.submit={finish()}>
      <h2>"Import cues"</h2>
      <p>
        "Paste rows from a spreadsheet, with their headings: Number, Title, Minutes, Parts ready, and one for each instrument. A double's column, such as Flute/Piccolo, lists its chairs, like 1 2. A row updates the cue that has its number, or its title if there's no Number column, or else adds one."
      </p>
      <textarea
        aria-label="Cue sheet"
        autofocus
        wrap="off"
        placeholder={sample}
        value={edit @text}
        on.paste={@order = none}
        on.input={if @short is none { @order = none }}
      ></textarea>
      if @short is some(short) {
        <fieldset>
          <legend>"Do dates such as {short.written} have the day or the month first?"</legend>
          for one in DateOrder.all {
            <label>
              <input type="radio" name="order" checked={@order == one} on.change={@order = one}/>
              {one.label}
            </label>
          }
        </fieldset>
      }
      <div role="status">
        match @reading {
          :blank => if @is_file_unreadable {
            <p class="alert danger">"That file isn't UTF-8 text. Save it as CSV UTF-8."</p>
          }
          :needs_order => {}
          :refused(reason) => <p class="alert danger">{reason}</p>
          :understood(sheet) => <Preview sheet={sheet} short={@short} order={@order}/>
        }
      </div>
      <footer>
        <uploads.FileButton
          type="button"
          class="ghost"
          accept=".csv,.tsv,.txt"
          multiple={false}
          on.files={for file in value { load(file) }}
        >
          "Choose a CSV file"
        </uploads.FileButton>
        <button type="button" on.click={on.close()}>"Cancel"</button>
        <button class="primary" disabled={@reading is not :understood(_)}>"Import"</button>
      </footer>
    </form>
  </dialog.AlertDialog>
}

view Preview(sheet: Import, short: ShortDate?, order: DateOrder?) {
  <p class="alert">
    "This adds {sheet.added.with_noun("cue", "cues")} and updates {sheet.updated}."
  </p>
  if short is some(first) and order is some(chosen) and first.date(chosen) is some(date) {
    <p class="alert">"“{first.written}” will be read as {locale.date(date, :long)}."</p>
  }
  if not sheet.doubtful_rows.is_empty() {
    rows = locale.list(sheet.doubtful_rows.map(number => "row {number}"))
    <p class="alert warning">
      "In {rows}, all that's between two quotes is read as one cell. If it's meant as several cells or rows, take out the quotes."
    </p>
  }
  if not sheet.ignored_columns.is_empty() {
    <p class="alert warning">
      "It leaves out {locale.list(sheet.ignored_columns)}. To use a column of players, first add its instrument under Rates & rules."
    </p>
  }
}
