// Tells the player when something of theirs has gone. A notice stays until it's dismissed.
import widgets/toasts
import ./rules/salvage { Loss }
import ./words

pub fn tell_of_loss(lost: [Loss]) { show(words.loss(lost)) }

pub fn tell_of_no_copy() {
  show("There was no room to keep a copy of the damaged save.")
}

pub fn tell_of_drop() {
  show("This plant has changed in another tab, so that wasn't done.")
}

pub fn clear() { show.stop() }

// Only a toast with a button of its own can be taken down, which stopping this does.
action show(text: Text) {
  restart if running for text

  _ = await toasts.show_with_button(text, "Dismiss", kind: :warning, duration: 0s)
}
