// The computer's play, for either role. It reads the bottleneck from the board to find the moves
// that matter, and looks ahead to choose among them.
import json { Json }
import ./last_night { most_ships_after }
import ./network { Channel, Place, place_count }
import ./passage { distances }
import ./winter { Move, Winter, sailing_days }

// If the icebreaker guards the whole bottleneck, the frost has some twenty other moves. To look
// ahead through them all would hold up the page.
const most_frost_candidates = 6

// `foresight` is how many moves it looks ahead, counting both sides'.
pub table Skill | title: Str   | foresight: Int {
  deckhand      | "Deckhand"   | 1
  pilot         | "Pilot"      | 4
  ice_master    | "Ice master" | 8
}

pub Skill is Json

// Chooses a move for the side whose turn it is.
pub fn choose(winter: Winter, skill: Skill) -> Move? {
  claim (result is none) == every move: Move { not winter.allows(move) }
  claim if result is some(move) { winter.allows(move) }

  // On night 11, no allowed move holds the last convoy lower than the ice master's. On a tie, the
  // bottleneck comes first.
  spec weighs_all = skill == :ice_master and winter.turn() == :frost and winter.day() == 11
  claim if weighs_all and result is some(chosen) {
    every other: Move {
      if winter.allows(other)
          and most_ships_after(winter, other) returns its_ships
          and most_ships_after(winter, chosen) returns ships {
        ships < its_ships
          or (ships == its_ships
            and (winter.survey.bottleneck.has(chosen.at)
              or not winter.survey.bottleneck.has(other.at)))
      }
    }
  }

  // Otherwise, the frost strikes at the current bottleneck whenever the rules let it.
  spec can_strike =
    winter.turn() == :frost and winter.survey.bottleneck.any(at => winter.allows(Move(at)))
  claim if can_strike and not weighs_all {
    result is some(chosen) and winter.survey.bottleneck.has(chosen.at)
  }

  // The captain takes the move for which it foresees the most ships. Of several, it takes the one
  // that leads most directly to the current bottleneck.
  spec is_mistake = skill == :deckhand and winter.day() is 3 | 6 | 9 | 12
  claim if winter.turn() == :captain and not is_mistake and result is some(chosen) {
    every other: Move {
      if winter.allows(other)
          and outlook(winter, other, skill.foresight, Bounds {}) returns its_total
          and outlook(winter, chosen, skill.foresight, Bounds {}) returns total {
        total > its_total or (total == its_total and steers_as_well(winter, chosen.at, other.at))
      }
    }
  }

  // Of the bottleneck's channels, the frost takes the one for which it foresees the fewest ships.
  claim if winter.turn() == :frost
      and not is_mistake
      and not weighs_all
      and result is some(chosen) {
    every other: Move {
      if winter.allows(other)
          and winter.survey.bottleneck.has(other.at)
          and outlook(winter, other, skill.foresight, Bounds {}) returns its_total
          and outlook(winter, chosen, skill.foresight, Bounds {}) returns total {
        total <= its_total
      }
    }
  }

  // The deckhand sees no further than the bottleneck. It takes the most direct way there, and its
  // mistake is to take the least.
  claim if winter.turn() == :captain and skill == :deckhand and result is some(chosen) {
    every other: Move {
      if winter.allows(other) {
        if is_mistake {
          steers_as_well(winter, other.at, chosen.at)
        } else {
          steers_as_well(winter, chosen.at, other.at)
        }
      }
    }
  }

  if skill == :ice_master and winter.is_last_night() { return last_night.best_move(winter) }
  moves = candidates(winter)

  // Just following the bottleneck is strong play, so the deckhand gives a beginner some chances.
  if skill == :deckhand and winter.day() % 3 == 0 { return moves.last() }
  sign = if winter.turn() == :captain { -1 } else { 1 }
  moves.min_by(move => sign * outlook(winter, move, skill.foresight, Bounds {}))
}

// The places at the ends of the bottleneck's channels.
fn bottleneck_ends(winter: Winter) -> List<Place> {
  claim every place: Int {
    result.any(end => end == place) == winter.survey.bottleneck.any(at => {
      winter.channels[at].from == place or winter.channels[at].to == place
    })
  }

  winter.survey.bottleneck.flat_map(at => [winter.channels[at].from, winter.channels[at].to])
}

// Whether the icebreaker could get from this place to an end of a channel in the bottleneck, by
// sailing open channels for at most this many days.
spec fn is_within(winter: Winter, place: Int, days: Int) -> Bool {
  passage.is_within(winter.channels, bottleneck_ends(winter), place, days)
}

// To sail the bottleneck itself is best. Otherwise, the nearer to it that a move ends, the better.
spec fn steers_as_well(winter: Winter, at: Int, other: Int) -> Bool {
  require 0 <= at < winter.channels.size and 0 <= other < winter.channels.size

  if winter.survey.bottleneck.has(at) { return true }
  not winter.survey.bottleneck.has(other) and every days in 0..place_count {
    if is_within(winter, winter.channels[other].other_end(winter.icebreaker), days) {
      is_within(winter, winter.channels[at].other_end(winter.icebreaker), days)
    }
  }
}

// The moves that are worth a look. The likeliest come first, and so win a tie.
fn candidates(winter: Winter) -> List<Move> {
  allowed = winter.allowed_moves()
  if winter.turn() == :captain { return toward_bottleneck(winter, allowed) }
  telling = allowed.filter(move => winter.survey.bottleneck.has(move.at))
  if not telling.is_empty() {
    return telling.sorted_by(move => winter.channels[move.at].width)
  }

  allowed.sorted_by(move => winter.channels[move.at].width)[
    ..min(allowed.size, most_frost_candidates)
  ]
}

// The captain would rather sail the bottleneck, or else toward it, and widen what's narrowest.
fn toward_bottleneck(winter: Winter, moves: [Move]) -> List<Move> {
  proved require every move in moves { 0 <= move.at < winter.channels.size }
  claim is_permutation(result, moves)
  claim every later in 0..result.size {
    every earlier in 0..=later { steers_as_well(winter, result[earlier].at, result[later].at) }
  }

  days = distances(winter.channels, bottleneck_ends(winter))
  moves.sorted_by(move => {
    channel = winter.channels[move.at]
    arrival = channel.other_end(winter.icebreaker)
    (not winter.survey.bottleneck.has(move.at), days[arrival], channel.width)
  })
}

// By earlier choices, the captain can already be sure of `floor`, and the frost of `ceiling`.
data Bounds { floor: Int = 0, ceiling: Int = Int.max_value() }

// The winter's likely total after a move, if both sides then play well. This is alpha-beta search.
fn outlook(before: Winter, move: Move, foresight: Int, given: Bounds) -> Int {
  proved require before.allows(move)

  // One move ahead, the captain sees no loss anywhere, and no gain outside the bottleneck.
  spec as_it_stands = before.convoys.sum() + before.survey.ships * (3 - before.convoys.size)
  claim if foresight == 1 and before.turn() == :captain {
    if before.survey.bottleneck.has(move.at) {
      result >= as_it_stands
    } else {
      result == as_it_stands
    }
  }

  winter = before.after(move) else panic("a candidate wasn't allowed")
  if foresight <= 1 or winter.is_over() {
    return winter.total() + winter.survey.ships * (sailing_days.size - winter.convoys.size)
  }

  var bounds = given
  for reply in candidates(winter) {
    total = outlook(winter, reply, foresight - 1, bounds)
    match winter.turn() {
      :captain => bounds.floor = max(bounds.floor, total)
      :frost => bounds.ceiling = min(bounds.ceiling, total)
    }

    if bounds.floor >= bounds.ceiling { break }
  }

  if winter.turn() == :captain { bounds.floor } else { bounds.ceiling }
}
