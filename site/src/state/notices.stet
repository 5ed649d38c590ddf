// Notices that have figures or advice in them, and so stay for longer than a plain toast.
import widgets/toasts

const reading_time = 10s

pub fn explain(text: Str) { toasts.show(text, duration: reading_time) }

pub fn warn(text: Str) { toasts.show(text, kind: :warning, duration: reading_time) }
