// The computer's levels, and whose rules each of them plays by.
import json { Json }
import ./deckhand
import ./last_night
import ./planner
import ./winter { Move, Winter }

// How many moves each level looks ahead, counting both sides'. Supplies give both more to weigh.
pub table Skill | title: Str   | foresight: Int | foresight_with_supplies: Int {
  deckhand      | "Deckhand"   | 1              | 1
  pilot         | "Pilot"      | 4              | 4
  ice_master    | "Ice master" | 8              | 6
}

pub Skill is Json

// Chooses a move for the side whose turn it is.
pub fn choose(winter: Winter, skill: Skill) -> Move? {
  claim (result is none) == every move: Move { not winter.allows(move) }
  claim if result is some(move) { winter.allows(move) }
  claim if result is some(move) {
    match (skill, winter.turn()) {
      (:deckhand, :captain) => deckhand.is_right_by_day(winter, move)
      (:deckhand, :frost) => deckhand.is_right_by_night(winter, move)
      (:ice_master, :frost) if winter.day() == 11 => last_night.is_best(winter, move)
      (:pilot | :ice_master, :captain) => planner.is_right_by_day(winter, move, skill)
      (:pilot | :ice_master, :frost) => planner.is_right_by_night(winter, move, skill)
    }
  }

  match (skill, winter.turn()) {
    (:deckhand, :captain) => deckhand.choose_by_day(winter)
    (:deckhand, :frost) => deckhand.choose_by_night(winter)
    (:ice_master, :frost) if winter.is_last_night() => last_night.best_move(winter)
    (:pilot | :ice_master, :captain) => planner.choose_by_day(winter, skill)
    (:pilot | :ice_master, :frost) => planner.choose_by_night(winter, skill)
  }
}
