// Keeps what was typed in a dialog from being dropped unasked.
import widgets/dialog

pub fn may_drop(is_typed: Bool, detail: Str) -> Bool {
  if not is_typed { return true }
  await dialog.confirm(
    "Drop what you typed?",
    detail: detail,
    accept: "Drop it",
    decline: "Keep it",
    is_destructive: true,
  )
}

pub view TypingDialog(label: Str, is_typed: Bool, on.close, children: view()) {
  action escape() {
    skip if running

    if await may_drop(is_typed, "It hasn't been saved.") { await on.close() }
  }

  // It's the key that asks, and not the dialog's own event. Chromium may send that for the Escape
  // that declines the question too, which would then never go away.
  <dialog.AlertDialog
    class="roomy"
    aria-label={label}
    on.keydown.escape.prevent={escape()}
    on.close={if not is_typed { on.close() }}
    // A browser may leave the page to open a file that nothing takes.
    on.drop={if not event.files.is_empty() { event.prevent_default() }}
  >
    children()
  </dialog.AlertDialog>
}
