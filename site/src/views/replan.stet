// The button that rearranges the whole score, and the dialog that shows what would change.
import icons { Icon }
import widgets/dialog
import widgets/toasts
import ../desk
import ../rules/planner
import ../rules/proposal { Proposal }
import ../rules/words
import ./phrases

pub view ReplanButton() {
  var offer: Proposal? = none

  action search() {
    skip if running

    // The search holds the page up for a moment, so the button is given time to say so.
    await sleep(50ms)
    desk.check_date()
    @offer = planner.better_plan(desk.current, desk.today)
    if @offer is none { say_none_found() }
  }

  // Only a toast that has a button can be withdrawn.
  action say_none_found() {
    restart if running

    _ = await toasts.show_with_button(phrases.no_better_plan, "OK", duration: 5s)
  }

  // Either answer is only true of the plan that was searched, which she or another tab may change.
  task withdraw_answer {
    restart on desk.current

    @offer = none
    say_none_found.stop()
  }

  <button
    class="primary small"
    disabled={desk.sessions.is_empty() or desk.current.cues.is_empty()}
    aria-busy={search.running}
    on.click={search()}
  >
    <Icon name={icons.wand_sparkles}/>
    if search.running { "Searching…" } else { "Find a better plan" }
  </button>
  if @offer is some(proposal) and not proposal.changes_the_past(desk.today) {
    <Offer proposal={proposal} on.close={@offer = none}/>
  }
}

view Offer(proposal: Proposal, on.close) {
  live moves = proposal.moves()
  live not_placed = proposal.after.cues_in(none)

  live still_late = proposal.after.cues.filter(cue => {
    proposal.after.session(cue.session) is some(session) and not cue.is_ready_for(session)
  })

  fn take_offer() {
    desk.accept(proposal)
    on.close()
  }

  <dialog.Dialog class="stack" aria-label="A better plan" on.close={on.close()}>
    <h2>"A better plan"</h2>
    <dl class="gains">
      <div>
        <dt>{phrases.money_effect(proposal.saving)}</dt>
        <dd>"{desk.money(proposal.before.total())} → {desk.money(proposal.after.total())}"</dd>
      </div>
      <div>
        <dt>"Sitting idle"</dt>
        <dd>"{words.length(proposal.before.idle())} → {words.length(proposal.after.idle())}"</dd>
      </div>
    </dl>
    for session in proposal.overruns() {
      minutes = proposal.minutes_over_after(session)
      <p class="overrun" class.success={minutes == 0} class.danger={minutes > 0}>
        {phrases.overrun_outcome(session, minutes)}
      </p>
    }
    <p>{phrases.what_changes(@moves)}</p>
    if not @moves.is_empty() {
      <ul class="moves" tabindex="0" aria-label="Moves">
        for move in @moves key move.cue.id {
          <li><b>{move.cue.name()}</b> " " <span>{phrases.route(move)}</span></li>
        }
      </ul>
    }
    if not @not_placed.is_empty() {
      <p class="left-out muted">{phrases.still_not_placed(@not_placed)}</p>
    }
    if not @still_late.is_empty() {
      <p class="danger">{phrases.still_without_parts(@still_late)}</p>
    }
    <footer>
      <button on.click={on.close()}>"Keep mine"</button>
      <button class="primary" autofocus on.click={take_offer()}>"Use this plan"</button>
    </footer>
  </dialog.Dialog>
}
