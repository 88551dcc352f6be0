// The computer's play, for either role. It reads the bottleneck from the board to find the moves
// that matter, and looks ahead to choose among them.
import json { Json }
import ./last_night { most_ships_after }
import ./network { Channel, Place, place_count }
import ./passage { distances }
import ./winter { Move, Winter, sailing_days, widest_lockable }

// If the icebreaker guards the whole bottleneck, the frost has some twenty other moves. To look
// ahead through them all would hold up the page.
const most_frost_candidates = 6

// How many moves each level looks ahead, counting both sides'. Supplies give both more to weigh.
pub table Skill | title: Str   | foresight: Int | foresight_with_supplies: Int {
  deckhand      | "Deckhand"   | 1              | 1
  pilot         | "Pilot"      | 4              | 4
  ice_master    | "Ice master" | 8              | 6
}

pub Skill is Json

// Chooses a move for the side whose turn it is.
pub fn choose(winter: Winter, skill: Skill) -> Move? {
  claim (result is none) == every move: Move { not winter.allows(move) }
  claim if result is some(move) { winter.allows(move) }

  // On night 11, no allowed move holds the last convoy lower than the ice master's.
  spec weighs_all = skill == :ice_master and winter.turn() == :frost and winter.day() == 11
  claim if weighs_all and result is some(chosen) {
    every other: Move {
      if winter.allows(other)
          and most_ships_after(winter, other) returns its_ships
          and most_ships_after(winter, chosen) returns ships {
        ships < its_ships or (ships == its_ships and wins_last_tie(winter, chosen, other))
      }
    }
  }

  // Otherwise, the frost strikes at the current bottleneck whenever the rules let it.
  spec can_strike =
    winter.turn() == :frost and winter.survey.bottleneck.any(at => winter.allows(Move(at)))
  claim if can_strike and not weighs_all {
    result is some(chosen) and winter.survey.bottleneck.has(chosen.at)
  }

  // Of the free moves and those that steam to the bottleneck, the captain takes the one for which
  // it foresees the most ships. Of several, it takes the cheapest, and then the one that leads most
  // directly to the current bottleneck. The deckhand has rules of its own for coal.
  spec is_mistake = skill == :deckhand and winter.day() is 3 | 6 | 9 | 12
  claim if winter.turn() == :captain
      and not is_mistake
      and result is some(chosen)
      and (skill != :deckhand or is_beside(winter, chosen)) {
    every other: Move {
      if winter.allows(other)
          and (is_beside(winter, other)
            or (skill != :deckhand and winter.survey.bottleneck.has(other.at)))
          and rating(winter, other, skill) returns its_total
          and rating(winter, chosen, skill) returns total
          and cost(winter, other) returns its_sacks
          and cost(winter, chosen) returns sacks {
        total > its_total
          or (total == its_total
            and (sacks < its_sacks
              or (sacks == its_sacks and steers_as_well(winter, chosen.at, other.at))))
      }
    }
  }

  // Of the bottleneck's channels, the frost takes the one for which it foresees the fewest ships.
  // Above the deckhand, it weighs a snap wherever that adds anything, and keeps it on a tie.
  claim if winter.turn() == :frost
      and not is_mistake
      and not weighs_all
      and result is some(chosen) {
    every other: Move {
      if winter.allows(other)
          and winter.survey.bottleneck.has(other.at)
          and (not other.is_snap or (skill != :deckhand and winter.channels[other.at].width > 2))
          and rating(winter, other, skill) returns its_total
          and rating(winter, chosen, skill) returns total {
        total < its_total or (total == its_total and (other.is_snap or not chosen.is_snap))
      }
    }
  }

  // The deckhand never uses a snap. It spends coal just when that grows the convoy at once and no
  // free move does, but never on its mistake days.
  claim if skill == :deckhand and result is some(chosen) { not chosen.is_snap }
  claim if winter.turn() == :captain and skill == :deckhand and result is some(chosen) {
    if is_beside(winter, chosen) {
      is_mistake or every other: Move {
        if grows_convoy(winter, other) returns could_grow and could_grow {
          any free: Move {
            winter.allows(free)
              and is_beside(winter, free)
              and if grows_convoy(winter, free) returns grows { grows }
          }
        }
      }
    } else {
      not is_mistake
        and (if grows_convoy(winter, chosen) returns grows { grows })
        and every free: Move {
          if winter.allows(free)
              and is_beside(winter, free)
              and grows_convoy(winter, free) returns grows {
            not grows
          }
        }
    }
  }

  // Otherwise the deckhand sees no further than the bottleneck. It takes the most direct free way
  // there, and its mistake is to take the least.
  claim if winter.turn() == :captain
      and skill == :deckhand
      and result is some(chosen)
      and is_beside(winter, chosen) {
    every other: Move {
      if winter.allows(other) and is_beside(winter, other) {
        if is_mistake {
          steers_as_well(winter, other.at, chosen.at)
        } else {
          steers_as_well(winter, chosen.at, other.at)
        }
      }
    }
  }

  if skill == :ice_master and winter.is_last_night() { return last_night.best_move(winter) }
  if skill != :deckhand { return best_of(winter, candidates(winter), skill) }
  free = candidates(winter, may_spend: false)

  // Just following the bottleneck is strong play, so the deckhand gives a beginner some chances.
  if winter.day() % 3 == 0 { return free.last() }
  if winter.turn() == :captain and not free.any(move => grows_convoy(winter, move)) {
    gainful = candidates(winter).filter(move => grows_convoy(winter, move))
    if not gainful.is_empty() { return best_of(winter, gainful, skill) }
  }

  best_of(winter, free, skill)
}

// The move that's rated best for the side whose turn it is. A tie goes to the one that spends less.
fn best_of(winter: Winter, moves: [Move], skill: Skill) -> Move? {
  proved require every move in moves { winter.allows(move) }
  claim if winter.turn() == :frost and result is some(chosen) {
    every other in moves {
      if rating(winter, other, skill) returns its_total
          and rating(winter, chosen, skill) returns total {
        total < its_total or (total == its_total and (other.is_snap or not chosen.is_snap))
      }
    }
  }

  sign = if winter.turn() == :captain { -1 } else { 1 }
  moves.min_by(move => (sign * rating(winter, move, skill), cost(winter, move)))
}

fn rating(winter: Winter, move: Move, skill: Skill) -> Int {
  proved require winter.allows(move)

  foresight = if winter.has_supplies { skill.foresight_with_supplies } else { skill.foresight }
  outlook(winter, move, foresight, Bounds {})
}

// What one of the candidates spends, in sacks by day and in snaps by night.
fn cost(winter: Winter, move: Move) -> Int {
  claim if winter.turn() == :captain and winter.after(move) returns some(next) {
    result == winter.coal - next.coal
  }

  if winter.turn() == :captain { return winter.approach_to(winter.channels[move.at]).steps }
  if move.is_snap { 1 } else { 0 }
}

fn is_beside(winter: Winter, move: Move) -> Bool {
  winter.channels[move.at].touches(winter.icebreaker)
}

fn grows_convoy(winter: Winter, move: Move) -> Bool {
  claim if result {
    winter.allows(move) and winter.survey.bottleneck.has(move.at)
  }

  winter.after(move) is some(next) and next.survey.ships > winter.survey.ships
}

// On the last night, the bottleneck comes first, then keeping the snap, and then the narrowest.
spec fn wins_last_tie(winter: Winter, move: Move, other: Move) -> Bool {
  require 0 <= move.at < winter.channels.size and 0 <= other.at < winter.channels.size

  strikes = winter.survey.bottleneck.has(move.at)
  if strikes != winter.survey.bottleneck.has(other.at) { return strikes }
  if move.is_snap != other.is_snap { return other.is_snap }
  winter.channels[move.at].width <= winter.channels[other.at].width
}

// The places at the ends of the bottleneck's channels.
fn bottleneck_ends(winter: Winter) -> List<Place> {
  claim every place: Int {
    result.any(end => end == place) == winter.survey.bottleneck.any(at => {
      winter.channels[at].from == place or winter.channels[at].to == place
    })
  }

  winter.survey.bottleneck.flat_map(at => [winter.channels[at].from, winter.channels[at].to])
}

// Whether the icebreaker could get from this place to an end of a channel in the bottleneck, by
// sailing open channels for at most this many days.
spec fn is_within(winter: Winter, place: Int, days: Int) -> Bool {
  passage.is_within(winter.channels, bottleneck_ends(winter), place, days)
}

// To sail the bottleneck itself is best. Otherwise, the nearer to it that a free move ends, the
// better.
spec fn steers_as_well(winter: Winter, at: Int, other: Int) -> Bool {
  require 0 <= at < winter.channels.size and 0 <= other < winter.channels.size

  if winter.survey.bottleneck.has(at) { return true }
  not winter.survey.bottleneck.has(other) and every days in 0..place_count {
    if is_within(winter, winter.channels[other].other_end(winter.icebreaker), days) {
      is_within(winter, winter.channels[at].other_end(winter.icebreaker), days)
    }
  }
}

// The moves that are worth a look. The likeliest come first, and so win a tie. Coal is only for
// steaming to the bottleneck, and a snap for a channel that one night wouldn't lock.
fn candidates(winter: Winter, may_spend: Bool = true) -> List<Move> {
  claim every move in result { winter.allows(move) and (may_spend or not move.is_snap) }
  claim every move: Move {
    if winter.allows(move) { not result.is_empty() }
  }

  claim if winter.turn() == :captain {
    is_in_steering_order(winter, result) and every move: Move {
      result.has(move)
        == (winter.allows(move)
          and (is_beside(winter, move) or (may_spend and winter.survey.bottleneck.has(move.at))))
    }
  }

  claim if winter.turn() == :frost {
    every move: Move {
      if winter.allows(move) and winter.survey.bottleneck.has(move.at) {
        (every target in result { winter.survey.bottleneck.has(target.at) })
          and (result.has(move)
            or (move.is_snap and (not may_spend or winter.channels[move.at].width <= 2)))
      }
    }
  }

  allowed = winter.allowed_moves()
  if winter.turn() == :captain {
    telling = allowed.filter(move => {
      is_beside(winter, move) or (may_spend and winter.survey.bottleneck.has(move.at))
    })

    // The icebreaker is never shut in, so there's always a free move.
    prove every at, channel in winter.channels {
      if channel.width > 0 and channel.touches(winter.icebreaker) and not winter.is_over() {
        allowed.has(Move(at)) and telling.has(Move(at))
      }
    }

    return toward_bottleneck(winter, telling)
  }

  plain = allowed.filter(move => not move.is_snap)
  prove every move: Move {
    if winter.allows(move) { allowed.has(Move(move.at)) and plain.has(Move(move.at)) }
  }

  targets = frost_targets(winter, plain)
  if not (may_spend and winter.can_snap()) { return targets }
  wide = targets.filter(move => winter.channels[move.at].width > widest_lockable)
  wide.map(move => Move(move.at, is_snap: true)) + targets
}

// The frost would rather strike the bottleneck, and whatever is narrowest.
fn frost_targets(winter: Winter, moves: [Move]) -> List<Move> {
  claim result.is_empty() == moves.is_empty() and every target in result { moves.has(target) }
  claim every move in moves {
    if winter.survey.bottleneck.has(move.at) {
      result.has(move) and every target in result { winter.survey.bottleneck.has(target.at) }
    }
  }

  telling = moves.filter(move => winter.survey.bottleneck.has(move.at))
  if not telling.is_empty() {
    return telling.sorted_by(move => winter.channels[move.at].width)
  }

  moves.sorted_by(move => winter.channels[move.at].width)[..min(moves.size, most_frost_candidates)]
}

spec fn is_in_steering_order(winter: Winter, moves: [Move]) -> Bool {
  require every move in moves { 0 <= move.at < winter.channels.size }

  every later in 0..moves.size {
    every earlier in 0..=later { steers_as_well(winter, moves[earlier].at, moves[later].at) }
  }
}

// The captain would rather sail the bottleneck, or else toward it, and widen what's narrowest.
fn toward_bottleneck(winter: Winter, moves: [Move]) -> List<Move> {
  proved require every move in moves { 0 <= move.at < winter.channels.size }
  claim is_permutation(result, moves)
  claim is_in_steering_order(winter, result)

  days = distances(winter.channels, bottleneck_ends(winter))
  moves.sorted_by(move => {
    channel = winter.channels[move.at]
    arrival = channel.other_end(winter.icebreaker)
    (not winter.survey.bottleneck.has(move.at), days[arrival], channel.width)
  })
}

// By earlier choices, the captain can already be sure of `floor`, and the frost of `ceiling`.
data Bounds { floor: Int = 0, ceiling: Int = Int.max_value() }

// The winter's likely total after a move, if both sides then play well. This is alpha-beta search.
fn outlook(before: Winter, move: Move, foresight: Int, given: Bounds) -> Int {
  proved require before.allows(move)

  // One move ahead, the captain sees no loss anywhere, and no gain outside the bottleneck.
  spec as_it_stands = before.convoys.sum() + before.survey.ships * (3 - before.convoys.size)
  claim if foresight == 1 and before.turn() == :captain {
    if before.survey.bottleneck.has(move.at) {
      result >= as_it_stands
    } else {
      result == as_it_stands
    }
  }

  winter = before.after(move) else panic("a candidate wasn't allowed")
  if foresight <= 1 or winter.is_over() {
    return winter.total() + winter.survey.ships * (sailing_days.size - winter.convoys.size)
  }

  var bounds = given
  for reply in candidates(winter) {
    total = outlook(winter, reply, foresight - 1, bounds)
    match winter.turn() {
      :captain => bounds.floor = max(bounds.floor, total)
      :frost => bounds.ceiling = min(bounds.ceiling, total)
    }

    if bounds.floor >= bounds.ceiling { break }
  }

  if winter.turn() == :captain { bounds.floor } else { bounds.ceiling }
}
