// The dialog that takes a cue sheet, and says what it will do before it does it.
import locale
import uploads
import widgets/dialog
import ../desk
import ../rules/cue_sheet { Import }

const sample =
  "Number\tTitle\tMinutes\tParts ready\tHorn\tViolin\n1m1\tMain Title\t30\t2027-03-15\t4\t14"

type Reading = blank | refused(Text) | understood(Import)

fn reading_of(text: Str) -> Reading {
  if text.is_blank() { return :blank }
  :understood(cue_sheet.read(desk.current, text) catch e { return :refused(e.reason) })
}

pub view SheetImport(on.close) {
  var text = ""
  var is_file_unreadable = false
  live reading = reading_of(@text)

  action load(file: File) {
    queue if running

    content = await Files.read_text(file)
    @is_file_unreadable = content is none
    @text = content else ""
  }

  fn finish() {
    sheet = copy @text

    // If it can't be read, the dialog stays open, and already says why.
    desk.change(plan => plan = cue_sheet.read(plan, sheet).plan) catch _ { return }
    on.close()
  }

  <dialog.AlertDialog class="import" role="dialog" aria-label="Import cues" on.close={on.close()}>
    <form on.submit={finish()}>
      <h2>"Import cues"</h2>
      <p>
        "Paste rows from a spreadsheet, with their headings: Number, Title, Minutes, Parts ready, and one for each instrument. A row updates the cue that has its number, or its title if there's no Number column, or else adds one."
      </p>
      <textarea
        aria-label="Cue sheet"
        autofocus
        wrap="off"
        placeholder={sample}
        value={edit @text}
      ></textarea>
      <div role="status">
        match @reading {
          :blank => if @is_file_unreadable {
            <p class="alert danger">"That file isn't UTF-8 text. Save it as CSV UTF-8."</p>
          }
          :refused(reason) => <p class="alert danger">{reason}</p>
          :understood(sheet) => <Preview sheet={sheet}/>
        }
      </div>
      <footer>
        <uploads.FileButton
          type="button"
          class="ghost"
          accept=".csv,.tsv,.txt"
          multiple={false}
          on.files={for file in value { load(file) }}
        >
          "Choose a CSV file"
        </uploads.FileButton>
        <button type="button" on.click={on.close()}>"Cancel"</button>
        <button class="primary" disabled={@reading is not :understood(_)}>"Import"</button>
      </footer>
    </form>
  </dialog.AlertDialog>
}

view Preview(sheet: Import) {
  <p class="alert">
    "This adds {sheet.added.with_noun("cue", "cues")} and updates {sheet.updated}."
  </p>
  if not sheet.ignored_columns.is_empty() {
    <p class="alert warning">
      "It leaves out {locale.list(sheet.ignored_columns)}. To use a column of players, first add its instrument under Rates & rules."
    </p>
  }
}
