// How the computer rates a move, by looking ahead through both sides' candidates.
import ./opponent { Skill }
import ./shortlist { candidates }
import ./winter { Move, Winter, sailing_days }

pub fn rating(winter: Winter, move: Move, skill: Skill) -> Int {
  proved require winter.allows(move)

  foresight = if winter.has_supplies { skill.foresight_with_supplies } else { skill.foresight }
  outlook(winter, move, foresight, Bounds {})
}

// By earlier choices, the captain can already be sure of `floor`, and the frost of `ceiling`.
data Bounds { floor: Int = 0, ceiling: Int = Int.max_value() }

// The winter's likely total after a move, if both sides then play well. This is alpha-beta search.
fn outlook(before: Winter, move: Move, foresight: Int, given: Bounds) -> Int {
  proved require before.allows(move)

  // One move ahead, the captain sees no loss anywhere, and no gain outside the bottleneck.
  spec as_it_stands = before.convoys.sum() + before.survey.ships * (3 - before.convoys.size)
  claim if foresight == 1 and before.turn() == :captain {
    if before.survey.bottleneck.has(move.at) {
      result >= as_it_stands
    } else {
      result == as_it_stands
    }
  }

  winter = before.after(move) else panic("a candidate wasn't allowed")
  if foresight <= 1 or winter.is_over() {
    return winter.total() + winter.survey.ships * (sailing_days.size - winter.convoys.size)
  }

  var bounds = given
  for reply in candidates(winter) {
    total = outlook(winter, reply, foresight - 1, bounds)
    match winter.turn() {
      :captain => bounds.floor = max(bounds.floor, total)
      :frost => bounds.ceiling = min(bounds.ceiling, total)
    }

    if bounds.floor >= bounds.ceiling { break }
  }

  if winter.turn() == :captain { bounds.floor } else { bounds.ceiling }
}
