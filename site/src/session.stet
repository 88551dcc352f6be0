// The match that's being played, and everything that can change it.
import json { Json }
import storage
import widgets/toasts
import ./announcer
import ./computer
import ./convoy
import ./figures { Figure, figures_for }
import ./focus
import ./game { Setup, Step, replay, undo_point }
import ./opponent
import ./point { Point }
import ./winter { Move }
import ./words

// How far apart the two halves of a double click or tap may be.
const double_click_ms = 500.0
const double_click_pixels = 10.0

// A match is its setup and its steps. The board is always worked out from those.
pub data Record { setup: Setup = Setup {}, steps: List<Step> = [] }
Record is Json

// One step may be anyone's move, in any tab, or a swap of roles. A jump is Undo, a new match, or
// catching up on several steps.
type Change = nothing | one_step | jump

fn Record.change_to(self, next: Record) -> Change {
  if next == self { return :nothing }
  is_one_step =
    next.setup == @setup and next.steps.last() is some(step) and next.steps == @steps + [step]
  if is_one_step { :one_step } else { :jump }
}

const first_match = Record { setup: Setup { has_supplies: true } }

live saved = storage.slot("match", first_match, on.outside_change: show_saved())

// The match that this tab shows. It follows the saved one, whichever tab changes that.
pub var record = @saved.value

// The channel that the pointer is on.
var pointed: Int? = none
pub var hint: Move? = none
pub var is_snap_ready = false

// `spot` is in the window's pixels.
data Click { channel: Int, spot: Point, ms: F64 }

// The latest click or tap that made a move.
var last_click: Click? = none

pub live game = replay(@record.setup, @record.steps)

// Nobody moves while a convoy is under way, so the ships pass through the widths that set its size.
pub live awaits_person = @game.awaits_person() and not convoy.is_under_way
pub live can_snap = @awaits_person and @game.winter.can_snap()
pub live points_at_move = @pointed is some(at) and can_choose(at)

pub live figures: List<Figure> = if @awaits_person {
  figures_for(@game.winter, @is_snap_ready)
} else {
  []
}

// The channel whose move the page previews.
pub live considered = [@pointed, focus.at_keyboard, @hint?.at]
  .filter_map(channel => channel)
  .first_where(at => can_choose(at))

live steps_after_undo = undo_point(@record.setup, @record.steps)
pub live can_undo = @steps_after_undo is not none
pub live is_resting = @game.stage() != :playing and not convoy.is_under_way

pub live is_night =
  @game.stage() == :playing and @game.winter.turn() == :frost and not convoy.is_under_way

// The move that choosing this channel would make, for the preview and the choice alike.
pub fn move_on(channel: Int) -> Move { Move(channel, is_snap: @is_snap_ready) }

pub fn can_choose(channel: Int) -> Bool { @awaits_person and @game.winter.allows(move_on(channel)) }

pub fn point_at(channel: Int?) { @pointed = channel }

pub fn choose(channel: Int, event: PointerEvent) {
  // Enter and Space send a click too, but one that counts no presses of the pointer.
  is_by_pointer = event.click_count > 0
  click = Click { channel, spot: Point(event.client_x, event.client_y), ms: event.time_stamp }
  if not @awaits_person or (is_by_pointer and repeats_last(click)) { return }
  if @game.winter.refusal(move_on(channel)) is some(refusal) {
    toasts.show(words.refusal(refusal), duration: 3s)
  } else {
    play(move_on(channel))
    if is_by_pointer { @last_click = click }
  }
}

// The last night begins and ends by shifting the chart, so the same spot may be another channel's.
fn repeats_last(click: Click) -> Bool {
  last = @last_click else return false
  is_on_spot = click.spot.distance_to(last.spot) < double_click_pixels
  click.ms - last.ms < double_click_ms and (click.channel == last.channel or is_on_spot)
}

// A hint was for the snap as it was, so it doesn't outlast this.
pub fn toggle_snap() {
  if not @can_snap { return }
  @is_snap_ready = not @is_snap_ready
  @hint = none
}

pub fn play(move: Move) { advance(Step.making(move)) }

pub fn swap_roles() {
  if @game.stage() == :half_time { advance(:swap_roles) }
}

pub fn start(setup: Setup) { go_to(Record { setup }) }

pub fn undo() {
  count = @steps_after_undo else return
  go_to(Record { ..@record, steps: @record.steps[..count] })
}

pub fn ask_for_hint() {
  @pointed = none
  @hint = opponent.choose(@game.winter, :ice_master)
  move = @hint else return
  @is_snap_ready = move.is_snap
  focus.pass_to(move.at)
}

fn advance(step: Step) { go_to(Record { ..@record, steps: @record.steps + [step] }) }

// If another tab has changed the match and this one hasn't heard yet, it catches up instead.
fn go_to(next: Record) {
  shown = @record
  @saved.change(newest => if newest == shown { newest = copy next })
  show_saved()
}

// A tab that's catching up comes here twice, and the second time nothing has changed.
fn show_saved() {
  change = @record.change_to(@saved.value)
  before = @game
  @record = @saved.value
  clear_turn()
  match change {
    :nothing => {}
    :one_step => {
      convoy.launch_if_due(before, @game)
      computer.announce_if_it_moved(before, @game)
    }
    :jump => {
      @last_click = none
      announcer.hush()
    }
  }
}

// These all belonged to the board that was shown before.
fn clear_turn() {
  convoy.end_sailing()
  @pointed = none
  @hint = none
  @is_snap_ready = false
}
