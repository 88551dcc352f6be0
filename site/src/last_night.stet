// On the last night, only the captain's reply is left, so the frost's best move can be known.
import ./winter { Move, Winter }

// The frost's move that leaves the smallest last convoy, of all that it may make. A tie goes to the
// bottleneck, then to keeping the snap, and then to the narrowest channel.
pub fn best_move(night: Winter) -> Move? {
  require night.is_last_night()
  claim if result is some(move) { night.allows(move) and is_best(night, move) }

  night.allowed_moves().min_by(move => {
    is_elsewhere = not night.survey.bottleneck.has(move.at)
    (most_ships_after(night, move), is_elsewhere, move.is_snap, night.channels[move.at].width)
  })
}

// The last convoy if the frost makes this move, and the captain makes the best reply.
pub fn most_ships_after(night: Winter, move: Move) -> Int {
  require night.is_last_night() and night.allows(move)

  // No reply sends more ships than this, and one sends just this many, unless the winter is over.
  claim if night.after(move) returns some(day) {
    every reply: Move {
      if day.after(reply) returns some(end) { end.convoys[2] <= result }
    }
  }

  claim if night.after(move) returns some(day) {
    if day.is_over() {
      day.convoys[2] == result
    } else {
      any reply in 0..day.channels.size {
        day.allows(Move(reply))
          and if day.after(Move(reply)) returns some(end) { end.convoys[2] == result }
      }
    }
  }

  day = night.after(move) else panic("that move was allowed")
  if day.is_iced_in() { return 0 }
  convoys = day.allowed_moves().map(reply => {
    (day.after(reply) else panic("that reply was allowed")).survey.ships
  })

  convoys.max() else panic("the icebreaker is never shut in")
}

// No allowed move holds the last convoy lower than the chosen one.
pub spec fn is_best(night: Winter, chosen: Move) -> Bool {
  require night.is_last_night() and night.allows(chosen)

  every other: Move {
    if night.allows(other)
        and most_ships_after(night, other) returns its_ships
        and most_ships_after(night, chosen) returns ships {
      ships < its_ships or (ships == its_ships and wins_tie(night, chosen, other))
    }
  }
}

// The bottleneck comes first, then keeping the snap, and then the narrowest.
spec fn wins_tie(night: Winter, move: Move, other: Move) -> Bool {
  require 0 <= move.at < night.channels.size and 0 <= other.at < night.channels.size

  strikes = night.survey.bottleneck.has(move.at)
  if strikes != night.survey.bottleneck.has(other.at) { return strikes }
  if move.is_snap != other.is_snap { return other.is_snap }
  night.channels[move.at].width <= night.channels[other.at].width
}
