import widgets/dialog
import widgets/shortcuts { Command }
import widgets/toasts
import widgets/tooltips
import ./desk
import ./rules/choices { Choices }
import ./views/masthead { Masthead }
import ./views/overview { Overview }

// A canceled meeting never comes back without a yes.
claim before Choices.revive(_, _, _) { dialog.confirm returned true }

type Shortcut = undo | redo

const commands = [
  Command { id: Shortcut.undo, label: "Undo", keys: "mod+z" },
  Command { id: Shortcut.redo, label: "Redo", keys: "mod+shift+z" },
]

var listener = shortcuts.Listener()

fn press(event: KeyEvent) {
  match @listener.press(event, commands) {
    some(:undo) => desk.undo()
    some(:redo) => desk.redo()
    none => {}
  }
}

view Page() {
  <div class="page" on.keydown={press(event)}>
    <Masthead/>
    <main><Overview/></main>
    <dialog.ConfirmDialog/>
    <toasts.ToastList/>
    <tooltips.Tooltips/>
  </div>
}
