// Plans the recording sessions for a film score.
import widgets/shortcuts
import widgets/toasts
import widgets/tooltips
import ./desk
import ./editing
import ./views/board { Board }
import ./views/cue_editor { CueEditor }
import ./views/masthead { Masthead }
import ./views/session_editor { SessionEditor }

type Command = undo | redo

const commands: List<shortcuts.Command<Command>> = [
  shortcuts.Command { id: Command.undo, label: "Undo", keys: "mod+z" },
  shortcuts.Command { id: Command.redo, label: "Redo", keys: "mod+shift+z" },
]

view Page() {
  var listener = shortcuts.Listener()

  <div
    on.keydown={match @listener.press(event, commands) else return {
      :undo => desk.undo_change()
      :redo => desk.redo_change()
    }}
  >
    <Masthead/>
    <main><Board/></main>
    <OpenEditor/>
    <toasts.ToastList/>
    <tooltips.Tooltips/>
  </div>
}

view OpenEditor() {
  subject = editing.subject else return

  match subject {
    :cue(cue) => <CueEditor key={cue?.id} cue={cue}/>
    :session(session) => <SessionEditor key={session?.id} session={session}/>
  }
}
