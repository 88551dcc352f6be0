// The match that's being played, and everything that can change it.
import widgets/toasts
import ./game { Setup, Step, replay }
import ./opponent
import ./words

const thinking_time = 900ms

// A match is its setup and its steps. The board is always worked out from those.
data Record { setup: Setup = Setup {}, steps: List<Step> = [] }

var record = Record {}

pub live game = replay(@record.setup, @record.steps)
pub live awaits_person = @game.awaits_person()

// The channel that the pointer or the focus is on.
pub var pointed: Int? = none

pub fn point_at(channel: Int?) { @pointed = channel }

pub fn choose(channel: Int) {
  if not @awaits_person { return }
  if @game.winter.refusal(channel) is some(refusal) {
    toasts.show(words.refusal(refusal), duration: 3s)
  } else {
    advance(:choose(channel))
  }
}

fn advance(step: Step) {
  @record.steps.push(step)
  @pointed = none
}

task play_for_computer {
  run while @game.awaits_computer()
  restart on @record

  await sleep(thinking_time)
  skill = @game.setup.computer else return
  advance(:choose(opponent.choose(@game.winter, skill) else panic("there's always a move")))
}
