// Plans the recording sessions for a film score.
import widgets/dialog
import widgets/shortcuts
import widgets/tabs
import widgets/toasts
import widgets/tooltips
import ./desk
import ./editing
import ./views/board { Board }
import ./views/call_lists { CallLists }
import ./views/cue_editor { CueEditor }
import ./views/cue_list { CueList }
import ./views/masthead { Masthead }
import ./views/plan_files { Welcome }
import ./views/roster { Roster }
import ./views/instrument_editor { InstrumentEditor }
import ./views/session_editor { SessionEditor }
import ./views/terms_form { TermsForm }
import ./views/timeline { Timelines }

with desk.Calendar = desk.BrowserCalendar {}

table Screen | label: Str {
  sessions   | "Sessions"
  timeline   | "Who plays when"
  calls      | "Call lists"
  cues       | "Cues"
  rates      | "Rates & rules"
}

type Command = undo | redo

const commands: List<shortcuts.Command<Command>> = [
  shortcuts.Command { id: Command.undo, label: "Undo", keys: "mod+z" },
  shortcuts.Command { id: Command.redo, label: "Redo", keys: "mod+shift+z" },
]

view Page() {
  var screen = Screen.sessions
  var listener = shortcuts.Listener()

  <div
    on.keydown={match @listener.press(event, commands) else return {
      :undo => desk.undo_change()
      :redo => desk.redo_change()
    }}
  >
    <Masthead/>
    <main>
      <Welcome/>
      <tabs.Tabs
        id="screens"
        aria-label="Screens"
        items={Screen.all}
        selected={@screen}
        on.select={@screen = value}
      >
        view label(one) { {one.label} }
      </tabs.Tabs>
      <tabs.Panel id="screens">
        match @screen {
          :sessions => <Board/>
          :timeline => <Timelines/>
          :calls => <CallLists/>
          :cues => <CueList/>
          :rates => <div class="rates"><TermsForm/><Roster/></div>
        }
      </tabs.Panel>
    </main>
    <OpenEditor/>
    <dialog.ConfirmDialog/>
    <toasts.ToastList/>
    <tooltips.Tooltips/>
  </div>
}

view OpenEditor() {
  subject = editing.subject else return

  match subject {
    :cue(cue) => <CueEditor key={cue?.id} cue={cue}/>
    :session(session) => <SessionEditor key={session?.id} session={session}/>
    :instrument(one) => <InstrumentEditor key={one?.id} instrument={one}/>
  }
}
