// How the pilot and the ice master play, apart from the ice master's last night. They weigh every
// candidate, and differ only in how far they look ahead.
import ./opponent { Skill }
import ./search { best_for_captain, best_for_frost, suits_captain_as_well, suits_frost_as_well }
import ./shortlist { candidates, is_beside, strikes_if_it_can }
import ./winter { Move, Winter }

pub fn choose_by_day(winter: Winter, skill: Skill) -> Move? {
  proved require winter.turn() == :captain
  claim if result is some(move) { winter.allows(move) and is_right_by_day(winter, move, skill) }

  best_for_captain(winter, candidates(winter), skill)
}

pub fn choose_by_night(winter: Winter, skill: Skill) -> Move? {
  proved require winter.turn() == :frost
  claim if result is some(move) {
    winter.allows(move) and is_right_by_night(winter, move, skill)
  }

  best_for_frost(winter, candidates(winter), skill)
}

// The captain takes the best of the moves that are worth weighing.
pub spec fn is_right_by_day(winter: Winter, chosen: Move, skill: Skill) -> Bool {
  require winter.allows(chosen)

  is_worth_weighing(winter, chosen) and every other: Move {
    if winter.allows(other) and is_worth_weighing(winter, other) {
      suits_captain_as_well(winter, chosen, other, skill)
    }
  }
}

// A captain's move is free, or else steams to the bottleneck.
spec fn is_worth_weighing(winter: Winter, move: Move) -> Bool {
  require winter.allows(move)

  is_beside(winter, move) or winter.survey.bottleneck.has(move.at)
}

// The frost takes the best of the bottleneck's channels, and weighs a snap wherever that adds
// anything.
pub spec fn is_right_by_night(winter: Winter, chosen: Move, skill: Skill) -> Bool {
  require winter.allows(chosen)

  strikes_if_it_can(winter, chosen) and every other: Move {
    if winter.allows(other)
        and winter.survey.bottleneck.has(other.at)
        and (not other.is_snap or winter.channels[other.at].width > 2) {
      suits_frost_as_well(winter, chosen, other, skill)
    }
  }
}
