// A match is two winters on the same chart. The players swap roles between them, and whoever brings
// more ships through as captain wins.
import json { Json }
import ./chart { Chart, ChartNumber }
import ./network { harbor }
import ./opponent { Skill }
import ./winter { Effect, Move, Winter }

pub type Player = one | two
pub Player is Json

pub fn Player.other(self) -> Player {
  if self == :one { :two } else { :one }
}

// The computer is player two, unless two people share the screen.
pub data Setup {
  chart: ChartNumber = 1,
  computer: Skill? = :deckhand,
  first_captain: Player = :one,
  // A match that was saved before there were supplies has none.
  has_supplies: Bool = false,
}

pub Setup is Json

pub type Step = choose(channel: Int) | snap(channel: Int) | swap_roles
pub Step is Json

pub fn Step.making(move: Move) -> Step {
  claim result.move() == move

  if move.is_snap { :snap(move.at) } else { :choose(move.at) }
}

fn Step.move(self) -> Move? {
  match self {
    :choose(at) => Move(at)
    :snap(at) => Move(at, is_snap: true)
    :swap_roles => none
  }
}

pub type Stage = playing | half_time | finished

pub type Game {
  pub readonly setup: Setup,
  pub readonly chart: Chart,
  pub readonly winter: Winter,
  // What each of this winter's moves did.
  pub readonly log: List<Effect> = [],
  // The first winter's convoys, once the roles have been swapped.
  pub readonly first_convoys: List<Int>?,
}
  claim @chart.number == @setup.chart
  // The roles are never swapped until all three of the first captain's convoys have been counted.
  claim if @first_convoys is some(convoys) { convoys.size == 3 }
  claim @log.size == @winter.moves_made
  claim @winter.has_supplies == @setup.has_supplies
  // All that a winter's moves have spent, and what's left, make up just the supplies it began with.
  claim @log.sum(entry => entry.coal_spent) + @winter.coal
    == if @setup.has_supplies { 6 } else { 0 }
  claim @log.sum(entry => entry.snaps_spent) + @winter.snaps
    == if @setup.has_supplies { 2 } else { 0 }
  claim every entry in @log { entry.coal_spent >= 0 and entry.snaps_spent >= 0 }

// How both captains find the board.
spec fn Game.is_untouched(self) -> Bool {
  @winter.channels == @chart.channels
    and @winter.icebreaker == harbor
    and @winter.moves_made == 0
    and if @setup.has_supplies { @winter.coal == 6 and @winter.snaps == 2 } else { true }
}

pub fn Game.new(setup: Setup) -> Game {
  claim result.setup == setup and result.is_untouched() and result.captain() == setup.first_captain
  claim every player: Player { result.convoys_of(player).is_empty() }

  chart = Chart(setup.chart)
  Game {
    setup,
    winter: Winter(chart.channels, has_supplies: setup.has_supplies),
    chart,
    first_convoys: none,
  }
}

pub fn replay(setup: Setup, steps: [Step]) -> Game {
  var game = Game(setup)
  for step in steps { _ = game.advance(step) }
  game
}

// Returns false if the rules don't allow the step.
pub fn Game.advance(edit self, step: Step) -> Bool {
  spec before = old self

  // Every allowed choice is accepted. So is one swap, at the end of the first winter.
  claim result == match step {
    :choose(at) => before.winter.allows(Move(at))
    :snap(at) => before.winter.allows(Move(at, is_snap: true))
    :swap_roles => before.winter.is_over() and before.captain() == @setup.first_captain
  }

  claim result or identical(self, before)
  claim @setup == before.setup and identical(@chart, before.chart)

  // A choice plays that one move, and logs it. The roles stay as they were.
  claim if result and step.move() is some(move) {
    @winter.follows(before.winter, move)
      and @captain() == before.captain()
      and @log.last() is some(entry)
      and entry.reports(before.winter, @winter, move.at)
      and @log == before.log + [entry]
  }

  // The second captain gets the same start as the first, whose convoys stay on the board.
  claim if result and step is :swap_roles {
    @captain() != before.captain()
      and @is_untouched()
      and @convoys_of(before.captain()) == before.winter.convoys
  }

  // Nobody ever loses a convoy that has sailed, or is given one that the other captain sent.
  spec captain = before.captain()
  claim @convoys_of(captain.other()) == before.convoys_of(captain.other())
  claim if @winter.convoys.size <= before.winter.convoys.size {
    @convoys_of(captain) == before.convoys_of(captain)
  } else if @winter.is_iced_in() {
    @convoys_of(captain) == (before.convoys_of(captain) + [0, 0, 0])[..3]
  } else {
    @convoys_of(captain) == before.convoys_of(captain) + [Int(@winter.survey.ships)]
  }

  match step.move() {
    some(move) => {
      effect = @winter.effect_of(move) else return false
      @winter.play(move) catch _ { return false }
      @log.push(effect)
    }
    none => {
      if @stage() != :half_time { return false }
      @first_convoys = @winter.convoys
      @winter = Winter(@chart.channels, has_supplies: @setup.has_supplies)
      @log.clear()
    }
  }

  true
}

pub fn Game.stage(self) -> Stage {
  spec sailed = @convoys_of(:one).size + @convoys_of(:two).size
  claim (result == :playing) == not @winter.is_over()

  // The match isn't over until both players have had all three of their convoys.
  claim (result == :finished) == (sailed == 6)

  if not @winter.is_over() { return :playing }
  if @first_convoys is none { :half_time } else { :finished }
}

// The night on which the last lane was locked, if it has been.
pub fn Game.iced_in_on(self) -> Int? {
  if @winter.is_iced_in() { @log.last()?.day } else { none }
}

pub fn Game.captain(self) -> Player {
  if @first_convoys is none { @setup.first_captain } else { @setup.first_captain.other() }
}

pub fn Game.player_to_move(self) -> Player {
  claim (result == @captain()) == (@winter.moves_made % 2 == 0)

  if @winter.turn() == :captain { @captain() } else { @captain().other() }
}

pub fn Game.awaits_computer(self) -> Bool {
  // The computer has every day of one winter and every night of the other, and no other move.
  spec has_the_days = (@setup.first_captain == :two) == (@first_convoys is none)
  spec is_its_turn = not @winter.is_over() and (@winter.moves_made % 2 == 0) == has_the_days
  claim result == (@setup.computer is not none and is_its_turn)

  @stage() == :playing and @setup.computer is not none and @player_to_move() == :two
}

pub fn Game.awaits_person(self) -> Bool {
  // No turn is left to nobody, or given to both.
  claim if @winter.is_over() { not result } else { result != @awaits_computer() }

  @stage() == :playing and not @awaits_computer()
}

// The convoys that have sailed with this player as captain.
pub fn Game.convoys_of(self, player: Player) -> List<Int> {
  if player == @captain() { @winter.convoys } else { @first_convoys else [] }
}

pub fn Game.total_of(self, player: Player) -> Int {
  spec went_first = player == @setup.first_captain
  claim result == match @first_convoys {
    none => if went_first { @winter.convoys.sum() } else { 0 }
    some(first) => if went_first { first[0] + first[1] + first[2] } else { @winter.convoys.sum() }
  }

  @convoys_of(player).sum()
}

// The player with more ships, or none if they're level.
pub fn Game.leader(self) -> Player? {
  spec lead = @convoys_of(:one).sum() - @convoys_of(:two).sum()
  claim match result {
    some(:one) => lead > 0
    some(:two) => lead < 0
    none => lead == 0
  }

  // A player whose every convoy was as large as the other's never loses, whoever went first.
  claim if @stage() == :finished and result is some(winner) {
    any i in 0..3 { @convoys_of(winner)[i] > @convoys_of(winner.other())[i] }
  }

  Player.all.first_where(player => @total_of(player) > @total_of(player.other()))
}

// How many steps Undo would keep. It takes back the last one that a person made, along with the
// computer's reply. Steps that the rules refuse don't count. A damaged save may hold some, and so
// may one from the days when a winter went on after it was iced in.
pub fn undo_point(setup: Setup, steps: [Step]) -> Int? {
  var game = Game(setup)
  var latest: Int? = none
  for count, step in steps {
    is_by_person = not game.awaits_computer()
    was_played = game.advance(step)
    if is_by_person and was_played { latest = count }
  }

  latest
}
