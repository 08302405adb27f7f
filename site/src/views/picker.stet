// Narrows the charts and the call lists to one session.
import ../desk

var chosen: Int? = none

// If the chosen session has been removed, they're all shown again.
live valid_choice: Int? = desk.current.session(@chosen)?.id

pub live agendas =
  desk.agendas.filter(day => @valid_choice is none or @valid_choice == day.session.id)

pub view Picker() {
  <div class="segmented" role="group" aria-label="Sessions shown">
    <button aria-pressed={@valid_choice is none} on.click={@chosen = none}>"All"</button>
    for session in desk.sessions {
      <button aria-pressed={@valid_choice == session.id} on.click={@chosen = session.id}>
        {session.name}
      </button>
    }
  </div>
}
