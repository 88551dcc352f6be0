// The match that's being played, which the browser saves and every tab shares.
import json { Json }
import storage
import ./announcer
import ./choice
import ./computer
import ./convoy
import ./game { Setup, Step, replay, undo_point }
import ./pointer
import ./winter { Move }

// A match is its setup and its steps. The board is always worked out from those.
pub data Record { setup: Setup = Setup {}, steps: List<Step> = [] }
Record is Json

// One step may be anyone's move, in any tab, or a swap of roles. A jump is Undo, a new match, or
// catching up on several steps.
type Change = nothing | one_step | jump

fn Record.change_to(self, next: Record) -> Change {
  if next == self { return :nothing }
  is_one_step =
    next.setup == @setup and next.steps.last() is some(step) and next.steps == @steps + [step]
  if is_one_step { :one_step } else { :jump }
}

const first_match = Record { setup: Setup { has_supplies: true } }

live saved = storage.slot("match", first_match, on.outside_change: show_saved())

// The match that this tab shows. It follows the saved one, whichever tab changes that.
pub var record = @saved.value

pub live game = replay(@record.setup, @record.steps)

// Nobody moves while a convoy is under way, so the ships pass through the widths that set its size.
pub live awaits_person = @game.awaits_person() and not convoy.is_under_way

live steps_after_undo = undo_point(@record.setup, @record.steps)
pub live can_undo = @steps_after_undo is not none
pub live is_resting = @game.stage() != :playing and not convoy.is_under_way

pub live is_night =
  @game.stage() == :playing and @game.winter.turn() == :frost and not convoy.is_under_way

pub fn play(move: Move) { advance(Step.making(move)) }

pub fn swap_roles() {
  if @game.stage() == :half_time { advance(:swap_roles) }
}

pub fn start(setup: Setup) { go_to(Record { setup }) }

pub fn undo() {
  count = @steps_after_undo else return
  go_to(Record { ..@record, steps: @record.steps[..count] })
}

fn advance(step: Step) { go_to(Record { ..@record, steps: @record.steps + [step] }) }

// If another tab has changed the match and this one hasn't heard yet, it catches up instead.
fn go_to(next: Record) {
  shown = @record
  @saved.change(newest => if newest == shown { newest = copy next })
  show_saved()
}

// A tab that's catching up comes here twice, and the second time nothing has changed.
fn show_saved() {
  change = @record.change_to(@saved.value)
  before = @game
  @record = @saved.value

  // These all belonged to the board that was shown before.
  convoy.end_sailing()
  pointer.point_at(none)
  choice.clear()

  match change {
    :nothing => {}
    :one_step => {
      convoy.launch_if_due(before, @game)
      computer.announce_if_it_moved(before, @game)
    }
    :jump => {
      pointer.forget_last_click()
      announcer.hush()
    }
  }
}
