import widgets/toasts

// Puts text on the clipboard, and tells the person whether that worked. `what` names the text.
pub fn copy_text(text: Str, what: Str) {
  if await Clipboard.write(text) {
    toasts.show("The {what} has been copied.", kind: :success)
  } else {
    toasts.show("Your browser wouldn't copy the {what}.", kind: :error)
  }
}
