// The notices that tell of something that has gone wrong.
import widgets/toasts

// The notice stays until it's dismissed.
pub fn warn(words: Str) { toasts.show(words, kind: :warning, duration: 0s) }
