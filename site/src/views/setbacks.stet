// Notices that something wasn't done, which have to go once it has been.
import widgets/toasts

pub type Attempt = either_export | eight_points | file

// This takes the place of any earlier notice about the same attempt. Only a toast that has a button
// goes when its caller is stopped, so it's given one with no label.
pub action show(attempt: Attempt, text: Text) {
  restart if running for attempt

  _ = await toasts.show_with_button(text, "", kind: :error, duration: 20s)
}

pub fn withdraw(attempt: Attempt) { show.stop_for(attempt) }
