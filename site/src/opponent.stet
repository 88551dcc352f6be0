// The computer's play, for either role. It reads the bottleneck from the board to find the moves
// that matter, and looks ahead to choose among them.
import json { Json }
import ./last_night { most_ships_after }
import ./search { rating }
import ./shortlist { candidates, is_beside }
import ./steering { steers_as_well }
import ./winter { Move, Winter }

// How many moves each level looks ahead, counting both sides'. Supplies give both more to weigh.
pub table Skill | title: Str   | foresight: Int | foresight_with_supplies: Int {
  deckhand      | "Deckhand"   | 1              | 1
  pilot         | "Pilot"      | 4              | 4
  ice_master    | "Ice master" | 8              | 6
}

pub Skill is Json

// Chooses a move for the side whose turn it is.
pub fn choose(winter: Winter, skill: Skill) -> Move? {
  claim (result is none) == every move: Move { not winter.allows(move) }
  claim if result is some(move) { winter.allows(move) }

  // On night 11, no allowed move holds the last convoy lower than the ice master's.
  spec weighs_all = skill == :ice_master and winter.turn() == :frost and winter.day() == 11
  claim if weighs_all and result is some(chosen) {
    every other: Move {
      if winter.allows(other)
          and most_ships_after(winter, other) returns its_ships
          and most_ships_after(winter, chosen) returns ships {
        ships < its_ships or (ships == its_ships and wins_last_tie(winter, chosen, other))
      }
    }
  }

  // Otherwise, the frost strikes at the current bottleneck whenever the rules let it.
  spec can_strike =
    winter.turn() == :frost and winter.survey.bottleneck.any(at => winter.allows(Move(at)))
  claim if can_strike and not weighs_all {
    result is some(chosen) and winter.survey.bottleneck.has(chosen.at)
  }

  // Of the free moves and those that steam to the bottleneck, the captain takes the one for which
  // it foresees the most ships. Of several, it takes the cheapest, and then the one that leads most
  // directly to the current bottleneck. The deckhand has rules of its own for coal.
  spec is_mistake = skill == :deckhand and winter.day() is 3 | 6 | 9 | 12
  claim if winter.turn() == :captain
      and not is_mistake
      and result is some(chosen)
      and (skill != :deckhand or is_beside(winter, chosen)) {
    every other: Move {
      if winter.allows(other)
          and (is_beside(winter, other)
            or (skill != :deckhand and winter.survey.bottleneck.has(other.at)))
          and rating(winter, other, skill) returns its_total
          and rating(winter, chosen, skill) returns total
          and cost(winter, other) returns its_sacks
          and cost(winter, chosen) returns sacks {
        total > its_total
          or (total == its_total
            and (sacks < its_sacks
              or (sacks == its_sacks and steers_as_well(winter, chosen.at, other.at))))
      }
    }
  }

  // Of the bottleneck's channels, the frost takes the one for which it foresees the fewest ships.
  // Above the deckhand, it weighs a snap wherever that adds anything, and keeps it on a tie.
  claim if winter.turn() == :frost
      and not is_mistake
      and not weighs_all
      and result is some(chosen) {
    every other: Move {
      if winter.allows(other)
          and winter.survey.bottleneck.has(other.at)
          and (not other.is_snap or (skill != :deckhand and winter.channels[other.at].width > 2))
          and rating(winter, other, skill) returns its_total
          and rating(winter, chosen, skill) returns total {
        total < its_total or (total == its_total and (other.is_snap or not chosen.is_snap))
      }
    }
  }

  // The deckhand never uses a snap. It spends coal just when that grows the convoy at once and no
  // free move does, but never on its mistake days.
  claim if skill == :deckhand and result is some(chosen) { not chosen.is_snap }
  claim if winter.turn() == :captain and skill == :deckhand and result is some(chosen) {
    if is_beside(winter, chosen) {
      is_mistake or every other: Move {
        if grows_convoy(winter, other) returns could_grow and could_grow {
          any free: Move {
            winter.allows(free)
              and is_beside(winter, free)
              and if grows_convoy(winter, free) returns grows { grows }
          }
        }
      }
    } else {
      not is_mistake
        and (if grows_convoy(winter, chosen) returns grows { grows })
        and every free: Move {
          if winter.allows(free)
              and is_beside(winter, free)
              and grows_convoy(winter, free) returns grows {
            not grows
          }
        }
    }
  }

  // Otherwise the deckhand sees no further than the bottleneck. It takes the most direct free way
  // there, and its mistake is to take the least.
  claim if winter.turn() == :captain
      and skill == :deckhand
      and result is some(chosen)
      and is_beside(winter, chosen) {
    every other: Move {
      if winter.allows(other) and is_beside(winter, other) {
        if is_mistake {
          steers_as_well(winter, other.at, chosen.at)
        } else {
          steers_as_well(winter, chosen.at, other.at)
        }
      }
    }
  }

  if skill == :ice_master and winter.is_last_night() { return last_night.best_move(winter) }
  if skill != :deckhand { return best_of(winter, candidates(winter), skill) }
  free = candidates(winter, may_spend: false)

  // Just following the bottleneck is strong play, so the deckhand gives a beginner some chances.
  if winter.day() % 3 == 0 { return free.last() }
  if winter.turn() == :captain and not free.any(move => grows_convoy(winter, move)) {
    gainful = candidates(winter).filter(move => grows_convoy(winter, move))
    if not gainful.is_empty() { return best_of(winter, gainful, skill) }
  }

  best_of(winter, free, skill)
}

// The move that's rated best for the side whose turn it is. A tie goes to the one that spends less.
fn best_of(winter: Winter, moves: [Move], skill: Skill) -> Move? {
  proved require every move in moves { winter.allows(move) }
  claim if winter.turn() == :frost and result is some(chosen) {
    every other in moves {
      if rating(winter, other, skill) returns its_total
          and rating(winter, chosen, skill) returns total {
        total < its_total or (total == its_total and (other.is_snap or not chosen.is_snap))
      }
    }
  }

  sign = if winter.turn() == :captain { -1 } else { 1 }
  moves.min_by(move => (sign * rating(winter, move, skill), cost(winter, move)))
}

// What one of the candidates spends, in sacks by day and in snaps by night.
fn cost(winter: Winter, move: Move) -> Int {
  claim if winter.turn() == :captain and winter.after(move) returns some(next) {
    result == winter.coal - next.coal
  }

  if winter.turn() == :captain { return winter.approach_to(winter.channels[move.at]).steps }
  if move.is_snap { 1 } else { 0 }
}

fn grows_convoy(winter: Winter, move: Move) -> Bool {
  claim if result {
    winter.allows(move) and winter.survey.bottleneck.has(move.at)
  }

  winter.after(move) is some(next) and next.survey.ships > winter.survey.ships
}

// On the last night, the bottleneck comes first, then keeping the snap, and then the narrowest.
spec fn wins_last_tie(winter: Winter, move: Move, other: Move) -> Bool {
  require 0 <= move.at < winter.channels.size and 0 <= other.at < winter.channels.size

  strikes = winter.survey.bottleneck.has(move.at)
  if strikes != winter.survey.bottleneck.has(other.at) { return strikes }
  if move.is_snap != other.is_snap { return other.is_snap }
  winter.channels[move.at].width <= winter.channels[other.at].width
}
