// Says things to a screen reader, once each, and shows nothing.
import browser

var message = ""

pub action say(take text: Text, delay: Duration) {
  restart if running

  await sleep(delay)
  @message = text
}

pub fn hush() {
  say.stop()
  @message = ""
}

// A screen reader hears nothing that's behind a dialog, so this moves into any that opens. It's
// emptied as it moves, or it might be read out again.
pub view Announcer() {
  <div>
    <div
      class="sr-only"
      aria-live="polite"
      aria-atomic="true"
      popover="manual"
      on.mount={Window.show_above_modals(element)}
      on.beforetoggle={@message = ""}
    >
      {@message}
    </div>
  </div>
}
