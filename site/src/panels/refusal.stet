// An entry that's refused changes nothing, and she's told what's allowed.
import widgets/toasts

pub fn refuse(label: Str, allowed: Str) {
  toasts.show("{label}: {allowed}", kind: :error, duration: 10s)
}
