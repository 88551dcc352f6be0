// Which way the computer's captain turns, when it rates several moves alike.
import ./network { Place, place_count }
import ./passage { distances, is_within }
import ./winter { Move, Winter }

// The captain would rather sail the bottleneck, or else toward it, and widen what's narrowest.
pub fn toward_bottleneck(winter: Winter, moves: [Move]) -> List<Move> {
  proved require every move in moves { 0 <= move.at < winter.channels.size }
  claim is_permutation(result, moves)
  claim is_in_steering_order(winter, result)

  days = distances(winter.channels, bottleneck_ends(winter))
  moves.sorted_by(move => {
    channel = winter.channels[move.at]
    arrival = channel.other_end(winter.icebreaker)
    (not winter.survey.bottleneck.has(move.at), days[arrival], channel.width)
  })
}

// The places at the ends of the bottleneck's channels.
fn bottleneck_ends(winter: Winter) -> List<Place> {
  claim every place: Int {
    result.any(end => end == place) == winter.survey.bottleneck.any(at => {
      winter.channels[at].from == place or winter.channels[at].to == place
    })
  }

  winter.survey.bottleneck.flat_map(at => [winter.channels[at].from, winter.channels[at].to])
}

pub spec fn is_in_steering_order(winter: Winter, moves: [Move]) -> Bool {
  require every move in moves { 0 <= move.at < winter.channels.size }

  every later in 0..moves.size {
    every earlier in 0..=later { steers_as_well(winter, moves[earlier].at, moves[later].at) }
  }
}

// To sail the bottleneck itself is best. Otherwise, the nearer to it that a free move ends, the
// better.
pub spec fn steers_as_well(winter: Winter, at: Int, other: Int) -> Bool {
  require 0 <= at < winter.channels.size and 0 <= other < winter.channels.size

  if winter.survey.bottleneck.has(at) { return true }
  not winter.survey.bottleneck.has(other) and every days in 0..place_count {
    if reaches_bottleneck(winter, winter.channels[other].other_end(winter.icebreaker), days) {
      reaches_bottleneck(winter, winter.channels[at].other_end(winter.icebreaker), days)
    }
  }
}

// Whether the icebreaker could get from this place to an end of a channel in the bottleneck, by
// sailing open channels for at most this many days.
spec fn reaches_bottleneck(winter: Winter, place: Int, days: Int) -> Bool {
  is_within(winter.channels, bottleneck_ends(winter), place, days)
}
