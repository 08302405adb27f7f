// The frame that the dialogs for editing share.
import widgets/dialog
import ../desk
import ../editing

fn may_write() -> Bool {
  desk.catch_up()
  not editing.is_out_of_date
}

pub view Editor(
  title: Str,
  problem: Text?,
  can_remove: Bool,
  children: view(),
  on.save,
  on.remove,
  is_wide: Bool = false,
) {
  // A stray click outside an AlertDialog doesn't close it, and so doesn't lose what's been typed.
  <dialog.AlertDialog
    class="editor"
    class.roomy={is_wide}
    role="dialog"
    aria-label={title}
    on.close={editing.close()}
  >
    <form on.submit={if may_write() { on.save() }}>
      <h2>{title}</h2>
      children()
      if editing.is_out_of_date {
        <p class="alert danger" role="alert">
          "This has been changed or removed in another tab, so it can't be saved. Cancel to see how it is now."
        </p>
      } else if problem is some(text) {
        <p class="alert danger" role="alert">{text}</p>
      }
      <footer>
        if can_remove {
          <button type="button" class="ghost remove" on.click={if may_write() { on.remove() }}>
            "Remove"
          </button>
        }
        <button type="button" on.click={editing.close()}>"Cancel"</button>
        <button class="primary">"Save"</button>
      </footer>
    </form>
  </dialog.AlertDialog>
}
