// How the pilot and the ice master play, apart from the ice master's last night. They weigh every
// candidate, and differ only in how far they look ahead.
import ./opponent { Skill }
import ./search { best_for_captain, best_for_frost, suits_captain_as_well, suits_frost_as_well }
import ./shortlist { candidates, is_beside, strikes_if_it_can }
import ./winter { Move, Winter }

pub fn choose_by_day(winter: Winter, skill: Skill) -> Move? {
  proved require winter.turn() == :captain
  claim if result is some(move) { winter.allows(move) and is_right_by_day(winter, move, skill) }

  best_for_captain(winter, candidates(winter), skill)
}

pub fn choose_by_night(winter: Winter, skill: Skill) -> Move? {
  proved require winter.turn() == :frost
  claim if result is some(move) {
    winter.allows(move) and is_right_by_night(winter, move, skill)
  }

  best_for_frost(winter, candidates(winter), skill)
}

// The captain takes the best of the free moves and those that steam to the bottleneck.
pub spec fn is_right_by_day(winter: Winter, chosen: Move, skill: Skill) -> Bool {
  require winter.allows(chosen)

  every other: Move {
    if winter.allows(other)
        and (is_beside(winter, other) or winter.survey.bottleneck.has(other.at)) {
      suits_captain_as_well(winter, chosen, other, skill)
    }
  }
}

// The frost takes the best of the bottleneck's channels, and weighs a snap wherever that adds
// anything.
pub spec fn is_right_by_night(winter: Winter, chosen: Move, skill: Skill) -> Bool {
  require winter.allows(chosen)

  strikes_if_it_can(winter, chosen) and every other: Move {
    if winter.allows(other)
        and winter.survey.bottleneck.has(other.at)
        and (not other.is_snap or winter.channels[other.at].width > 2) {
      suits_frost_as_well(winter, chosen, other, skill)
    }
  }
}
