// Telling the player that a village wasn't made, or that a link wasn't opened or saved.
import widgets/toasts

// The notice stays until it's dismissed, or another takes its place.
pub action tell(reason: Text) {
  restart if running

  _ = await toasts.show_with_button(reason, "OK", kind: :warning, duration: 0s)
}
