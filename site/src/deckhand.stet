// How the deckhand plays. Just following the bottleneck is strong play, so on every third day and
// night it makes a mistake, to give a beginner some chances.
import ./search { best_for_captain, best_for_frost, suits_captain_as_well, suits_frost_as_well }
import ./shortlist { candidates, is_beside, strikes_if_it_can }
import ./steering { steers_as_well }
import ./winter { Move, Winter }

pub fn choose_by_day(winter: Winter) -> Move? {
  proved require winter.turn() == :captain
  claim if result is some(move) { winter.allows(move) and is_right_by_day(winter, move) }

  free = candidates(winter, may_spend: false)
  if is_time_for_mistake(winter) { return free.last() }
  gainful = worth_coal(winter, free)
  if not gainful.is_empty() { return best_for_captain(winter, gainful, :deckhand) }
  best_for_captain(winter, free, :deckhand)
}

pub fn choose_by_night(winter: Winter) -> Move? {
  proved require winter.turn() == :frost
  claim if result is some(move) { winter.allows(move) and is_right_by_night(winter, move) }

  plain = candidates(winter, may_spend: false)
  if is_time_for_mistake(winter) { plain.last() } else { best_for_frost(winter, plain, :deckhand) }
}

fn is_time_for_mistake(winter: Winter) -> Bool { winter.day() % 3 == 0 }

// The moves that would grow the convoy at once, unless one of the free moves would.
fn worth_coal(winter: Winter, free: [Move]) -> List<Move> {
  proved require winter.turn() == :captain and every move: Move {
    free.has(move) == (winter.allows(move) and is_beside(winter, move))
  }

  claim if result.is_empty() { passes_up_no_gain(winter) }
  claim every move in result {
    winter.allows(move) and not is_beside(winter, move) and needs_coal_to_gain(winter, move)
  }

  if free.any(move => grows_convoy(winter, move)) { return [] }
  candidates(winter).filter(move => grows_convoy(winter, move))
}

fn grows_convoy(winter: Winter, move: Move) -> Bool {
  claim if result {
    winter.allows(move) and winter.survey.bottleneck.has(move.at)
  }

  winter.after(move) is some(next) and next.survey.ships > winter.survey.ships
}

// The deckhand's rules as captain.
pub spec fn is_right_by_day(winter: Winter, chosen: Move) -> Bool {
  require winter.allows(chosen)

  if winter.day() is 3 | 6 | 9 | 12 {
    is_beside(winter, chosen) and is_least_direct(winter, chosen)
  } else if is_beside(winter, chosen) {
    is_best_free_move(winter, chosen) and passes_up_no_gain(winter)
  } else {
    needs_coal_to_gain(winter, chosen)
  }
}

// Its mistake is to take the free move that leads least directly to the bottleneck.
spec fn is_least_direct(winter: Winter, chosen: Move) -> Bool {
  require winter.allows(chosen)

  every other: Move {
    if winter.allows(other) and is_beside(winter, other) {
      steers_as_well(winter, other.at, chosen.at)
    }
  }
}

// It sees no further than the bottleneck, so the free move that it rates best is the most direct.
spec fn is_best_free_move(winter: Winter, chosen: Move) -> Bool {
  require winter.allows(chosen)

  every other: Move {
    if winter.allows(other) and is_beside(winter, other) {
      suits_captain_as_well(winter, chosen, other, :deckhand)
        and steers_as_well(winter, chosen.at, other.at)
    }
  }
}

// It keeps its coal only if no move would grow the convoy at once, or a free one would.
spec fn passes_up_no_gain(winter: Winter) -> Bool {
  every other: Move {
    if grows_convoy(winter, other) returns could_grow and could_grow {
      any free: Move {
        winter.allows(free)
          and is_beside(winter, free)
          and if grows_convoy(winter, free) returns grows { grows }
      }
    }
  }
}

// It spends coal only on a move that grows the convoy at once, when no free move does.
spec fn needs_coal_to_gain(winter: Winter, chosen: Move) -> Bool {
  (if grows_convoy(winter, chosen) returns grows { grows }) and every free: Move {
    if winter.allows(free)
        and is_beside(winter, free)
        and grows_convoy(winter, free) returns grows {
      not grows
    }
  }
}

// As the frost, it never uses a snap, and strikes the bottleneck whenever it may. Except on the
// nights of its mistakes, it takes the best of those channels.
pub spec fn is_right_by_night(winter: Winter, chosen: Move) -> Bool {
  require winter.allows(chosen)

  if chosen.is_snap or not strikes_if_it_can(winter, chosen) { return false }
  winter.day() is 3 | 6 | 9 or every other: Move {
    if winter.allows(other) and winter.survey.bottleneck.has(other.at) and not other.is_snap {
      suits_frost_as_well(winter, chosen, other, :deckhand)
    }
  }
}
