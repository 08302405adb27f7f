// The list of suggestions beside the board.
import icons { Icon }
import ../desk
import ../rules/advice { Advice, Concern, advise }
import ../rules/proposal { Proposal }
import ./phrases
import ./replan { ReplanButton }

const shown_at_first = 4

pub view Suggestions() {
  var shows_all = false
  live all = advise(desk.current, desk.today)

  <section class="suggestions" tabindex="-1" aria-label="Suggestions">
    <header><h2>"Suggestions"</h2><ReplanButton/></header>
    if @all.is_empty() { <p class="muted">"There's nothing to suggest."</p> }
    for at, one in @all key one.concern.key() {
      if @shows_all or at < shown_at_first { <Suggestion advice={one}/> }
    }
    if @all.size > shown_at_first {
      <button class="ghost small" on.click={@shows_all = not @shows_all}>
        if @shows_all { "Show fewer" } else { "Show {@all.size - shown_at_first} more" }
      </button>
    }
  </section>
}

view Suggestion(advice: Advice) {
  <article class="suggestion">
    <h3>
      match advice.concern {
        :burden(_, _) => <Icon name={icons.circle}/>
        :late_parts(_, _) | :overrun(_, _) => <Icon name={icons.triangle_alert}/>
        else => {}
      }
      {phrases.headline(advice.concern)}
    </h3>
    <p class="detail">{phrases.detail(advice.concern)}</p>
    if advice.remedy is some(remedy) {
      <Remedy concern={advice.concern} remedy={remedy}/>
    } else if advice.concern is :overrun(session, _) {
      <p class="excuses">{phrases.no_relief(session)}</p>
    } else if not advice.excuses.is_empty() and advice.concern.cue()?.parts_ready is not none {
      <p class="excuses">{phrases.nowhere_better(advice.excuses)}</p>
    }
  </article>
}

view Remedy(concern: Concern, remedy: Proposal) {
  live moves = remedy.moves()

  // The headline has already named the cue that the concern is about.
  if @moves.any(move => move.cue.id != concern.cue()?.id) {
    <p class="moves">{phrases.destinations(@moves)}</p>
  }
  if concern is :overrun(session, _) {
    minutes = remedy.minutes_over_after(session)
    if minutes > 0 {
      <p class="still-over danger">{phrases.would_still_be_over(session, minutes)}</p>
    }
  }
  <footer>
    <b class.success={remedy.saving > 0.00}>{phrases.effect(remedy)}</b>
    <button class="small" on.click={desk.accept(remedy)}>{phrases.action_label(remedy)}</button>
  </footer>
}
