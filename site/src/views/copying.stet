import widgets/toasts

pub fn copy_to_clipboard(text: Str) {
  if await Clipboard.write(text) {
    toasts.show("Copied.", kind: :success)
  } else {
    toasts.show("This browser wouldn't copy it.", kind: :error)
  }
}
