// Starts a plan, and saves one to a file or opens it again.
import browser
import icons { Icon }
import json
import uploads
import widgets/dialog
import widgets/menus
import widgets/toasts
import ../desk
import ../rules/example
import ../rules/plan { Plan }

// Undo doesn't outlast a reload, so this asks first if there's any work to lose.
action replace_with(next: Plan) {
  skip if running

  desk.catch_up()
  detail = "It's only kept in this browser. To keep it, save it to a file first."
  if desk.is_untouched
      or await dialog.confirm(
        "Replace “{desk.current.title}”?",
        detail,
        accept: "Replace",
        is_destructive: true,
      ) {
    desk.change(plan => plan = copy next)
  }
}

fn start_blank() {
  desk.catch_up()
  replace_with(desk.current.without_score("Untitled film"))
}

action open(file: File) {
  queue if running

  if json.try_decode<Plan>(await Files.read_text(file) else "") is some(opened) {
    replace_with(opened)
  } else {
    toasts.show("{Files.name(file)} isn't a plan that this page can read.", kind: :error)
  }
}

fn save() {
  desk.catch_up()
  Files.download(File([json.encode(desk.current)], "{desk.current.title} plan.json"))
}

pub view PlanFiles() {
  <menus.Menu class="ghost icon" aria-label="New plan" data-tip="New plan">
    view label() { <Icon name={icons.file_plus}/> }
    <menus.MenuItem on.click={start_blank()}>"An empty plan, with these rates"</menus.MenuItem>
    <menus.MenuItem on.click={replace_with(example.example_plan(desk.today))}>
      "The example"
    </menus.MenuItem>
  </menus.Menu>
  <uploads.FileButton
    class="ghost icon"
    aria-label="Open a plan"
    data-tip="Open a plan"
    accept=".json"
    multiple={false}
    on.files={for file in value { open(file) }}
  >
    <Icon name={icons.folder_open}/>
  </uploads.FileButton>
  <button
    class="ghost icon"
    aria-label="Save to a file"
    data-tip="Save to a file"
    on.click={save()}
  >
    <Icon name={icons.save}/>
  </button>
}

pub view Welcome() {
  if desk.is_unreadable {
    <p class="alert danger" role="alert">
      "The plan that was saved in this browser couldn't be read, so this is the example."
    </p>
  } else if desk.is_untouched {
    <p class="welcome">
      "This is an example. Drag its cues about, or "
      <button class="link" on.click={start_blank()}>"start your own plan"</button>
      "."
    </p>
  }
}
