// How the computer finds the best of some moves, by looking ahead through both sides' candidates.
import ./opponent { Skill }
import ./shortlist { candidates }
import ./steering { is_in_steering_order, steers_as_well }
import ./winter { Move, Winter, sailing_days }

// Of moves that are rated alike, this takes the cheapest, and then the first.
pub fn best_for_captain(winter: Winter, moves: [Move], skill: Skill) -> Move? {
  proved require winter.turn() == :captain and every move in moves { winter.allows(move) }
  claim if is_in_steering_order(winter, moves) and result is some(chosen) {
    every other in moves { suits_captain_as_well(winter, chosen, other, skill) }
  }

  moves.min_by(move => (-rating(winter, move, skill), sacks_for(winter, move)))
}

// Of moves that are rated alike, this takes one that keeps the snap, and then the first.
pub fn best_for_frost(winter: Winter, moves: [Move], skill: Skill) -> Move? {
  proved require every move in moves { winter.allows(move) }
  claim if result is some(chosen) {
    every other in moves { suits_frost_as_well(winter, chosen, other, skill) }
  }

  moves.min_by(move => (rating(winter, move, skill), move.is_snap))
}

// The coal that a captain's move burns.
fn sacks_for(winter: Winter, move: Move) -> Int {
  claim if winter.turn() == :captain and winter.after(move) returns some(next) {
    result == winter.coal - next.coal
  }

  winter.approach_to(winter.channels[move.at]).steps
}

pub fn rating(winter: Winter, move: Move, skill: Skill) -> Int {
  proved require winter.allows(move)

  foresight = if winter.has_supplies { skill.foresight_with_supplies } else { skill.foresight }
  outlook(winter, move, foresight, Bounds {})
}

// By earlier choices, the captain can already be sure of `floor`, and the frost of `ceiling`.
data Bounds { floor: Int = 0, ceiling: Int = Int.max_value() }

// The winter's likely total after a move, if both sides then play well. This is alpha-beta search.
fn outlook(before: Winter, move: Move, foresight: Int, given: Bounds) -> Int {
  proved require before.allows(move)

  // One move ahead, the captain sees no loss anywhere, and no gain outside the bottleneck.
  spec as_it_stands = before.convoys.sum() + before.survey.ships * (3 - before.convoys.size)
  claim if foresight == 1 and before.turn() == :captain {
    if before.survey.bottleneck.has(move.at) {
      result >= as_it_stands
    } else {
      result == as_it_stands
    }
  }

  winter = before.after(move) else panic("a candidate wasn't allowed")
  if foresight <= 1 or winter.is_over() {
    return winter.total() + winter.survey.ships * (sailing_days.size - winter.convoys.size)
  }

  var bounds = given
  for reply in candidates(winter) {
    total = outlook(winter, reply, foresight - 1, bounds)
    match winter.turn() {
      :captain => bounds.floor = max(bounds.floor, total)
      :frost => bounds.ceiling = min(bounds.ceiling, total)
    }

    if bounds.floor >= bounds.ceiling { break }
  }

  if winter.turn() == :captain { bounds.floor } else { bounds.ceiling }
}

// The captain wants the most ships that it foresees, then the fewest sacks, and then the most
// direct way to the current bottleneck.
pub spec fn suits_captain_as_well(winter: Winter, move: Move, other: Move, skill: Skill) -> Bool {
  require winter.allows(move) and winter.allows(other)

  if rating(winter, other, skill) returns its_total
      and rating(winter, move, skill) returns total
      and sacks_for(winter, other) returns its_sacks
      and sacks_for(winter, move) returns sacks {
    total > its_total
      or (total == its_total
        and (sacks < its_sacks
          or (sacks == its_sacks and steers_as_well(winter, move.at, other.at))))
  }
}

// The frost wants the fewest ships that it foresees, and then to keep its snap.
pub spec fn suits_frost_as_well(winter: Winter, move: Move, other: Move, skill: Skill) -> Bool {
  require winter.allows(move) and winter.allows(other)

  if rating(winter, other, skill) returns its_total and rating(winter, move, skill) returns total {
    total < its_total or (total == its_total and (other.is_snap or not move.is_snap))
  }
}
