import random
import ./opponent { choose }

fn finish_winter(edit game: Game, skill: Skill) {
  while choose(game.winter, if game.winter.turn() == :captain { skill } else { :pilot })
      is some(move) {
    expect game.advance(Step.making(move))
  }
}

test "the roles swap once, after the first winter, and equal play is a draw" {
  first = each(Player.all)
  var game = Game(Setup { first_captain: first })
  expect game.player_to_move() == first
  expect not game.advance(:swap_roles)
  finish_winter(edit game, :pilot)
  expect game.stage() == :half_time and game.convoys_of(first.other()) == []
  expect game.advance(:swap_roles)
  expect game.captain() == first.other() and game.winter == Game(game.setup).winter
  finish_winter(edit game, :pilot)
  expect game.stage() == :finished and game.leader() is none
  expect not game.advance(:swap_roles)
}

test "the first captain's convoys last through the second winter, which can't be cut short" {
  var game = Game(Setup {})
  finish_winter(edit game, :deckhand)
  convoys = copy game.winter.convoys
  expect not game.advance(:choose(0)) and game.advance(:swap_roles)
  while choose(game.winter, :deckhand) is some(move) {
    expect not game.advance(:swap_roles) and game.advance(Step.making(move))
    expect game.convoys_of(:one) == convoys and game.convoys_of(:two) == game.winter.convoys
  }

  expect game.log.size == 23
}

test "each winter's supplies are fresh, whatever the last one spent" {
  var game = Game(Setup { has_supplies: true })
  finish_winter(edit game, :pilot)
  expect game.winter.coal == 6 - game.log.sum(entry => entry.coal_spent) < 6
  expect game.winter.snaps == 2 - game.log.sum(entry => entry.snaps_spent) < 2
  expect game.advance(:swap_roles) and game.winter.coal == 6 and game.winter.snaps == 2
}

test "the better captain wins" {
  var game = Game(Setup {})
  finish_winter(edit game, :deckhand)
  expect game.advance(:swap_roles)
  finish_winter(edit game, :ice_master)
  expect game.leader() == :two
}

test "Undo goes back to the last choice that a person made" {
  steps: List<Step> = [:choose(0), :choose(20), :choose(5)]
  expect undo_point(Setup {}, []) is none
  expect undo_point(Setup {}, steps[..2]) == 0
  expect undo_point(Setup {}, steps) == 2
  expect undo_point(Setup { computer: none }, steps[..2]) == 1
  expect undo_point(Setup { first_captain: :two }, steps[..1]) is none
  expect undo_point(Setup { first_captain: :two }, steps) == 1
}

test "Undo passes over the steps of a damaged save that were never played" {
  expect undo_point(Setup {}, [:choose(99), :swap_roles]) is none
  expect undo_point(Setup {}, [:choose(0), :choose(20), :choose(99)]) == 0
}

test "a reload and Undo each bring back the right board, all through a match" (
  setup: Setup,
  seed: u32,
) {
  var rng = random.new(seed)
  var game = Game(setup)
  var steps = List<Step>(), moves = 0
  var before_person_moved: Game? = none
  while game.stage() != :finished {
    step = rng.choice(game.winter.allowed_moves()).map(Step.making) else Step.swap_roles
    is_computers = setup.computer is not none
      and step is not :swap_roles
      and (game.captain() == :two) == (game.winter.turn() == :captain)
    if not is_computers { before_person_moved = game }
    expect game.advance(step)
    steps.push(step)
    if game.winter.is_over() and game.winter.survey.ships > 0 { expect game.log.size == 23 }
    if game.winter.is_over() { moves += game.log.size }
    expect replay(setup, steps) == game
    expect undo_point(setup, steps).map(count => replay(setup, steps[..count]))
      == before_person_moved
  }

  expect steps.size == moves + 1
}
