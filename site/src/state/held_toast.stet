// A toast that can be taken back once it's no longer true.
import widgets/toasts

// The toast goes when its caller is stopped. Only one with a button does that, so this has a blank
// one, which style.css hides.
pub fn hold_toast(text: Str, kind: toasts.Kind, duration: Duration) {
  _ = await toasts.show_with_button(text, "", kind: kind, duration: duration)
}
