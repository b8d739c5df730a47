import widgets/dialog
import widgets/shortcuts { Command }
import widgets/tabs
import widgets/toasts
import widgets/tooltips
import ./desk
import ./rules/choices { Choices }
import ./views/calendars_tab { CalendarsTab }
import ./views/changes_tab { ChangesTab }
import ./views/differences_tab { DifferencesTab }
import ./views/masthead { Masthead }
import ./views/merged_tab { MergedTab }

// A canceled meeting never comes back without a yes.
claim before Choices.revive(_, _, _) { dialog.confirm returned true }

type Shortcut = undo | redo

const commands = [
  Command { id: Shortcut.undo, label: "Undo", keys: "mod+z" },
  Command { id: Shortcut.redo, label: "Redo", keys: "mod+shift+z" },
]

var listener = shortcuts.Listener()

fn press(event: KeyEvent) {
  match @listener.press(event, commands) {
    some(:undo) => desk.undo()
    some(:redo) => desk.redo()
    none => {}
  }
}

view Page() {
  <div class="page" on.keydown={press(event)}>
    <Masthead/>
    <Steps/>
    <main>
      if desk.is_unreadable {
        <p class="alert warning">
          "What this browser had saved couldn't be read, so the example is shown."
        </p>
      }
      <tabs.Panel id="steps">
        match desk.step {
          :calendars => <CalendarsTab/>
          :differences => <DifferencesTab/>
          :merged => <MergedTab/>
          :changes => <ChangesTab/>
        }
      </tabs.Panel>
    </main>
    <dialog.ConfirmDialog/>
    <toasts.ToastList/>
    <tooltips.Tooltips/>
  </div>
}

view Steps() {
  <div class="steps">
    <tabs.Tabs
      id="steps"
      aria-label="Steps"
      items={desk.Step.all}
      selected={desk.step}
      on.select={desk.show(value)}
    >
      view label(step) { {step.label} }
    </tabs.Tabs>
    if desk.is_example {
      <p class="muted">
        "This is an example. "
        <button class="link" on.click={desk.start_afresh()}>"Start with your own calendars"</button>
      </p>
    } else if desk.is_blank {
      <button class="link" on.click={desk.load_example()}>"Load the example"</button>
    }
  </div>
}
