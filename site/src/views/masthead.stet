// The bar along the top, with the film's title, its figures and what applies to the whole plan.
import icons { Icon }
import ../desk
import ./plan_files { PlanFiles }
import ./summary { Summary }

pub view Masthead() {
  <header class="masthead dark">
    <hgroup>
      <p>"Film score session plan"</p>
      <h1>{desk.current.title}</h1>
    </hgroup>
    <Summary/>
    <div class="tools">
      <button
        class="ghost icon"
        aria-label="Undo"
        data-tip="Undo"
        disabled={not desk.can_undo}
        on.click={desk.undo_change()}
      >
        <Icon name={icons.undo_2}/>
      </button>
      <button
        class="ghost icon"
        aria-label="Redo"
        data-tip="Redo"
        disabled={not desk.can_redo}
        on.click={desk.redo_change()}
      >
        <Icon name={icons.redo_2}/>
      </button>
      <PlanFiles/>
    </div>
  </header>
}
