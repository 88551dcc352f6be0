// A person's choice of move: the snap, the hint, the preview and the figures that guide it.
import widgets/toasts
import ./figures { Figure, figures_for }
import ./focus
import ./opponent
import ./pointer
import ./session
import ./winter { Move }
import ./words

pub var hint: Move? = none
pub var is_snap_ready = false

pub live can_snap = session.awaits_person and session.game.winter.can_snap()
pub live is_pointing_at_move = pointer.pointed is some(at) and can_choose(at)

pub live figures: List<Figure> = if session.awaits_person {
  figures_for(session.game.winter, @is_snap_ready)
} else {
  []
}

// The channel whose move the page previews.
pub live previewed = [pointer.pointed, focus.at_keyboard, @hint?.at]
  .filter_map(channel => channel)
  .first_where(at => can_choose(at))

// The move that choosing this channel would make, for the preview and the choice alike.
pub fn move_on(channel: Int) -> Move { Move(channel, is_snap: @is_snap_ready) }

pub fn can_choose(channel: Int) -> Bool {
  session.awaits_person and session.game.winter.allows(move_on(channel))
}

pub fn choose(channel: Int, event: PointerEvent) {
  if not session.awaits_person or pointer.repeats_last_click(channel, event) { return }
  if session.game.winter.refusal(move_on(channel)) is some(refusal) {
    toasts.show(words.refusal(refusal), duration: 3s)
  } else {
    session.play(move_on(channel))
    pointer.remember_click(channel, event)
  }
}

// A hint was for the snap as it was, so it doesn't outlast this.
pub fn toggle_snap() {
  if not @can_snap { return }
  @is_snap_ready = not @is_snap_ready
  @hint = none
}

pub fn ask_for_hint() {
  pointer.point_at(none)
  @hint = opponent.choose(session.game.winter, :ice_master)
  move = @hint else return
  @is_snap_ready = move.is_snap
  focus.pass_to(move.at)
}

pub fn clear() {
  @hint = none
  @is_snap_ready = false
}
