// The frame that the dialogs for editing share.
import widgets/dialog
import ../editing

pub view Editor(
  title: Str,
  problem: Text?,
  can_remove: Bool,
  children: view(),
  on.save,
  on.remove,
  is_wide: Bool = false,
) {
  // A stray click outside an AlertDialog doesn't close it, and so doesn't lose what's been typed.
  <dialog.AlertDialog
    class="editor"
    class.roomy={is_wide}
    role="dialog"
    aria-label={title}
    on.close={editing.close()}
  >
    <form on.submit={on.save()}>
      <h2>{title}</h2>
      children()
      if problem is some(text) { <p class="alert danger" role="alert">{text}</p> }
      <footer>
        if can_remove {
          <button type="button" class="ghost remove" on.click={on.remove()}>"Remove"</button>
        }
        <button type="button" on.click={editing.close()}>"Cancel"</button>
        <button class="primary">"Save"</button>
      </footer>
    </form>
  </dialog.AlertDialog>
}
