// What the page says when the browser won't save.
import widgets/toasts

// Tells someone that their step was taken back, and what that means for them.
pub fn report_unsaved(consequence: Str) {
  toasts.show(
    "{consequence} This browser's storage is full or turned off.",
    kind: :error,
    duration: 10s,
  )
}
