// A warning that lasts for as long as it's true.
import widgets/toasts

// Shows the message, if there is one, until it's dismissed or the task that awaits this is stopped.
// So that task should restart on the message. Only a toast with a button can be taken away like
// that.
pub fn show_until_stopped(message: Text?) {
  text = message else return
  _ = await toasts.show_with_button(text, "OK", kind: :warning, duration: 0s)
}
