// A match is two winters on the same chart. The players swap roles between them, and whoever brings
// more ships through as captain wins.
import json { Json }
import ./chart { Chart, ChartNumber }
import ./opponent { Skill }
import ./winter { Effect, Role, Winter, moves_per_winter }

pub type Player = one | two
pub Player is Json

pub fn Player.other(self) -> Player {
  if self == :one { :two } else { :one }
}

// The computer is player two, unless two people share the screen.
pub data Setup {
  chart: ChartNumber = 1,
  computer: Skill? = :deckhand,
  first_captain: Player = :one,
}

pub Setup is Json

pub type Step = choose(channel: Int) | swap_roles
pub Step is Json

pub type Stage = playing | half_time | finished

pub type Game {
  pub readonly setup: Setup,
  pub readonly chart: Chart,
  pub readonly winter: Winter,
  // What each of this winter's moves did.
  pub readonly log: List<Effect> = [],
  // The first winter's convoys, once the roles have been swapped.
  pub readonly first_convoys: List<Int>?,
}

pub fn Game.new(setup: Setup) -> Game {
  chart = Chart(setup.chart)
  Game { setup, winter: Winter(chart.channels), chart, first_convoys: none }
}

pub fn replay(setup: Setup, steps: [Step]) -> Game {
  var game = Game(setup)
  for step in steps { _ = game.advance(step) }
  game
}

// Returns false if the rules don't allow the step.
pub fn Game.advance(edit self, step: Step) -> Bool {
  claim result or identical(self, old self)
  claim @setup == old @setup and identical(@chart, old @chart)

  // The second captain gets the same start as the first, whose convoys stay on the board.
  claim if step is :swap_roles and old @stage() == :half_time {
    @captain() != old @captain()
      and @winter.channels == @chart.channels
      and @winter.moves_made == 0
      and @convoys_of(old @captain()) == old @winter.convoys
  }

  match step {
    :choose(channel) => {
      effect = @winter.effect_of(channel) else return false
      @winter.play(channel) catch _ { return false }
      @log.push(effect)
    }
    :swap_roles => {
      if @stage() != :half_time { return false }
      @first_convoys = @winter.convoys
      @winter = Winter(@chart.channels)
      @log.clear()
    }
  }

  true
}

pub fn Game.stage(self) -> Stage {
  if not @winter.is_over() { return :playing }
  if @first_convoys is none { :half_time } else { :finished }
}

pub fn Game.captain(self) -> Player {
  if @first_convoys is none { @setup.first_captain } else { @setup.first_captain.other() }
}

pub fn Game.role_of(self, player: Player) -> Role {
  if player == @captain() { :captain } else { :frost }
}

pub fn Game.player_to_move(self) -> Player {
  if @winter.turn() == :captain { @captain() } else { @captain().other() }
}

pub fn Game.awaits_computer(self) -> Bool {
  @stage() == :playing and @setup.computer is not none and @player_to_move() == :two
}

pub fn Game.awaits_person(self) -> Bool { @stage() == :playing and not @awaits_computer() }

// The convoys that have sailed with this player as captain.
pub fn Game.convoys_of(self, player: Player) -> List<Int> {
  if player == @captain() { @winter.convoys } else { @first_convoys else [] }
}

pub fn Game.total_of(self, player: Player) -> Int { @convoys_of(player).sum() }

// The player with more ships, or none if they're level.
pub fn Game.leader(self) -> Player? {
  Player.all.first_where(player => @total_of(player) > @total_of(player.other()))
}

// How many steps Undo would keep. It takes back the last one that a person made, along with the
// computer's reply.
pub fn undo_point(setup: Setup, steps: [Step]) -> Int? {
  var game = Game(setup)
  var latest: Int? = none
  for count, step in steps {
    if not game.awaits_computer() { latest = count }
    _ = game.advance(step)
  }

  latest
}
