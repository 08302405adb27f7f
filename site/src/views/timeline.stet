// A chart of each session, with a lane for each group of players and the clock running across.
import ../desk
import ../rules/agenda { Agenda }
import ../rules/lanes { Lane }
import ../rules/words
import ./picker { Picker }

pub view Timelines() {
  <div class="screen">
    <div class="toolbar">
      <Picker/>
      <ul class="key" aria-label="Key to the chart">
        <li><i class="playing"></i>"Playing"</li>
        <li><i class="idle"></i>"Sitting idle"</li>
        <li><i class="released"></i>"Released, but still paid"</li>
        <li><i class="pause"></i>"Break"</li>
      </ul>
    </div>
    if picker.agendas.is_empty() { <p class="empty">"Add a session to see who plays when."</p> }
    for day in picker.agendas key day.session.id { <Timeline day={day}/> }
  </div>
}

const most_ticks = 12

fn minutes_across(day: Agenda) -> Int { max(day.session.length, day.bill.running_time) }

// A time as a percentage of the chart's width.
fn share(day: Agenda, minutes: Int) -> F64 {
  F64(min(minutes, minutes_across(day))) * 100.0 / F64(minutes_across(day))
}

// The ruler marks each hour, or every few if they'd be crowded.
fn ticks(day: Agenda) -> List<Int> {
  step = 60 * minutes_across(day).ceil_div(60 * most_ticks)
  List.filled_by(minutes_across(day).ceil_div(step), at => at * step)
}

view Timeline(day: Agenda) {
  <section class="sheet" aria-label={day.session.name}>
    <header>
      <h2>{day.session.name} " " <small>{desk.day(day.session.date)}</small></h2>
      <p class="muted">
        "{day.bill.players().with_noun("player", "players")} · {words.length(day.bill.idle())} idle · {desk.money(day.bill.total)}"
      </p>
    </header>
    if day.cues.is_empty() {
      <p class="empty">"This session has no cues yet."</p>
    } else {
      <div class="scroller" tabindex="0" role="group" aria-label="Chart of {day.session.name}">
        <div class="chart">
          <Ruler day={day}/>
          for lane in lanes.lanes(desk.current.terms, day)
              key (lane.instrument.id, lane.booking.chair) {
            <LaneRow day={day} lane={lane}/>
          }
          <Backdrop day={day}/>
        </div>
      </div>
    }
  </section>
}

view Ruler(day: Agenda) {
  <div class="ruler">
    <div class="track">
      for minute in ticks(day) {
        <time style.left="{share(day, minute)}%">{words.clock(day.session, minute)}</time>
      }
      for slot in day.slots key slot.cue.id {
        <Span
          day={day}
          start={slot.start}
          end={slot.end}
          class="slot"
          data-tip="{slot.cue.name()}, {words.clock(day.session, slot.start)}–{words.clock(day.session, slot.end)}"
        >
          <b>{slot.cue.slate}</b>
          {slot.cue.title}
        </Span>
      }
    </div>
    <span class="figure">"Released"</span>
    <span class="figure">"Idle"</span>
  </div>
}

view LaneRow(day: Agenda, lane: Lane) {
  <div class="lane" data-family={lane.instrument.family.name}>
    <span class="name">{lane.name()}</span>
    <div class="track">
      for at, stretch in lane.stretches key at {
        <Span
          day={day}
          start={stretch.start}
          end={stretch.end}
          class="stretch {stretch.activity.name}"
        >
          ""
        </Span>
      }
    </div>
    <span class="figure">{words.clock(day.session, lane.booking.release)}</span>
    <span class="figure" class.muted={lane.booking.idle == 0}>
      {words.length(lane.booking.idle)}
    </span>
  </div>
}

// The breaks, and any time that the room isn't free for, run down through all of the lanes.
view Backdrop(day: Agenda) {
  <div class="backdrop">
    for start in lanes.breaks(desk.current.terms, day) {
      <Span day={day} start={start} end={start + desk.current.terms.break_length} class="pause">
        ""
      </Span>
    }
    if day.minutes_over() > 0 {
      <Span day={day} start={day.session.length} end={day.bill.running_time} class="overrun">
        ""
      </Span>
    }
  </div>
}

view Span(day: Agenda, start: Int, end: Int, children: view(), ...span) {
  <span style.left="{share(day, start)}%" style.width="{share(day, end) - share(day, start)}%" ...>
    children()
  </span>
}
