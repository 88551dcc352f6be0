// The computer's turn: when it moves, and how a screen reader hears of that.
import ./announcer
import ./convoy
import ./game { Game }
import ./motion { steaming_time }
import ./opponent
import ./session
import ./words

const thinking_time = 900ms
const dialog_opening_time = 250ms

task take_turn {
  run while session.game.awaits_computer() and not convoy.is_under_way
  restart on session.record

  // The frost lets the icebreaker get to its channel first, or it might lock the way there.
  await sleep(thinking_time + steaming_time * (session.game.log.last()?.coal_spent else 0))
  skill = session.game.setup.computer else return
  session.play(opponent.choose(session.game.winter, skill) else panic("there's always a move"))
}

// Announces one step of the match, if it was the computer's. Another tab may have made it.
pub fn announce_if_it_moved(before: Game, after: Game) {
  if not before.awaits_computer() { return }
  effect = after.log.last() else return

  // Icing in opens the result's dialog at once, which would cut short whatever was being said.
  delay = if after.winter.is_iced_in() { dialog_opening_time } else { 0s }
  announcer.say(words.announcement(effect), delay)
}
