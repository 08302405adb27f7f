// The figures for the whole score.
import ../desk
import ../rules/words

pub view Summary() {
  live cues = desk.current.cues

  <dl class="summary">
    <div><dt>"Total cost"</dt><dd>{desk.money(desk.current.total())}</dd></div>
    <div><dt>"Player calls"</dt><dd>"{desk.agendas.sum(agenda => agenda.bill.players())}"</dd></div>
    <div><dt>"Sitting idle"</dt><dd>{words.length(desk.current.idle())}</dd></div>
    <div>
      <dt>"Cues placed"</dt>
      <dd>"{@cues.count(cue => cue.session is not none)} of {@cues.size}"</dd>
    </div>
  </dl>
}
