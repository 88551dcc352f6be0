// Which channel's number has the focus, and whether that's the keyboard's doing.
import browser
import ./pointer

var focused: Int? = none

// A click or a tap gives a number the focus too, though nobody asked for that.
pub live at_keyboard = if @focused == pointer.pressed { none } else { @focused }

pub fn marker_id(at: Int) -> HtmlName { "channel-{at}" }

// These keys move the focus or use it, which makes it the keyboard's.
pub fn note_key(event: KeyEvent) {
  if event.key is "Tab" | "Enter" | " " { pointer.forget_press() }
}

pub fn note_arrival(at: Int) {
  @focused = at
  if pointer.pressed != at { pointer.forget_press() }
}

pub fn note_departure(at: Int) {
  @focused = none

  // A dialog or another window only borrows the focus, and gives it back as it was.
  is_borrowed = not document.has_focus() or document.query_selector("dialog[open]") is not none
  if pointer.pressed == at and not is_borrowed { pointer.forget_press() }
}

// If any number has the focus, this one takes it for the keyboard.
pub fn pass_to(at: Int) {
  if @focused is none { return }
  pointer.forget_press()
  Window.focus(marker_id(at))
}
