import widgets/shortcuts
import widgets/toasts
import widgets/tooltips
import ./draft
import ./finishing
import ./viewing
import ./views/form { Form }
import ./views/handoff_sheet { HandoffSheet }
import ./views/pane_switch { PaneSwitch }
import ./views/problem_list { ProblemList }
import ./views/top_bar { TopBar }
import ./views/wall { Wall }

type Command = undo | redo

const commands = [
  shortcuts.Command { id: Command.undo, label: "Undo", keys: "mod+z" },
  shortcuts.Command { id: Command.redo, label: "Redo", keys: "mod+shift+z" },
]

view Page() {
  var listener = shortcuts.Listener()

  // A text field keeps these keys for its own undo.
  fn handle_key(key: KeyEvent) {
    if key.in_text_field { return }
    command = @listener.press(key, commands) else return
    match command {
      :undo => draft.undo_change()
      :redo => draft.redo_change()
    }
  }

  <div class="page" on.keydown={handle_key(event)} on.focusout={draft.leave_field()}>
    <TopBar/>
    if finishing.finished is some(handoff) {
      <HandoffSheet handoff={handoff}/>
    } else {
      <Workbench/>
    }
    <toasts.ToastList/>
    <tooltips.Tooltips/>
  </div>
}

view Workbench() {
  <main class="pane-{viewing.pane.name} side-{viewing.side_pane.name}">
    <Form/>
    <Wall/>
    <ProblemList/>
    <PaneSwitch/>
  </main>
}
