// The moves that the computer weighs. It reads the bottleneck from the board to find them.
import ./steering { is_in_steering_order, toward_bottleneck }
import ./winter { Move, Winter, widest_lockable }

// If the icebreaker guards the whole bottleneck, the frost has some twenty other moves. To look
// ahead through them all would hold up the page.
const most_frost_candidates = 6

// The moves that are worth a look. The likeliest come first, and so win a tie. Coal is only for
// steaming to the bottleneck, and a snap for a channel that one night wouldn't lock.
pub fn candidates(winter: Winter, may_spend: Bool = true) -> List<Move> {
  claim every move in result { winter.allows(move) and (may_spend or not move.is_snap) }
  claim every move: Move {
    if winter.allows(move) { not result.is_empty() }
  }

  claim if winter.turn() == :captain {
    is_in_steering_order(winter, result) and every move: Move {
      result.has(move)
        == (winter.allows(move)
          and (is_beside(winter, move) or (may_spend and winter.survey.bottleneck.has(move.at))))
    }
  }

  claim if winter.turn() == :frost {
    every move: Move {
      if winter.allows(move) and winter.survey.bottleneck.has(move.at) {
        (every target in result { winter.survey.bottleneck.has(target.at) })
          and (result.has(move)
            or (move.is_snap and (not may_spend or winter.channels[move.at].width <= 2)))
      }
    }
  }

  allowed = winter.allowed_moves()
  if winter.turn() == :captain {
    telling = allowed.filter(move => {
      is_beside(winter, move) or (may_spend and winter.survey.bottleneck.has(move.at))
    })

    // The icebreaker is never shut in, so there's always a free move.
    prove every at, channel in winter.channels {
      if channel.width > 0 and channel.touches(winter.icebreaker) and not winter.is_over() {
        allowed.has(Move(at)) and telling.has(Move(at))
      }
    }

    return toward_bottleneck(winter, telling)
  }

  plain = allowed.filter(move => not move.is_snap)
  prove every move: Move {
    if winter.allows(move) { allowed.has(Move(move.at)) and plain.has(Move(move.at)) }
  }

  targets = frost_targets(winter, plain)
  if not (may_spend and winter.can_snap()) { return targets }
  wide = targets.filter(move => winter.channels[move.at].width > widest_lockable)
  wide.map(move => Move(move.at, is_snap: true)) + targets
}

// The frost would rather strike the bottleneck, and whatever is narrowest.
fn frost_targets(winter: Winter, moves: [Move]) -> List<Move> {
  claim result.is_empty() == moves.is_empty() and every target in result { moves.has(target) }
  claim every move in moves {
    if winter.survey.bottleneck.has(move.at) {
      result.has(move) and every target in result { winter.survey.bottleneck.has(target.at) }
    }
  }

  telling = moves.filter(move => winter.survey.bottleneck.has(move.at))
  if not telling.is_empty() {
    return telling.sorted_by(move => winter.channels[move.at].width)
  }

  moves.sorted_by(move => winter.channels[move.at].width)[..min(moves.size, most_frost_candidates)]
}

pub fn is_beside(winter: Winter, move: Move) -> Bool {
  winter.channels[move.at].touches(winter.icebreaker)
}

// The frost's move is on the bottleneck, if the rules let it choose any channel there.
pub spec fn strikes_if_it_can(winter: Winter, chosen: Move) -> Bool {
  winter.survey.bottleneck.has(chosen.at)
    or not winter.survey.bottleneck.any(at => winter.allows(Move(at)))
}
