// The computer's play, for either role. It reads the bottleneck from the board to find the moves
// that matter, and looks ahead to choose among them.
import json { Json }
import ./network { place_count }
import ./winter { Winter, sailing_days }

// If the icebreaker guards the whole bottleneck, the frost has some twenty other moves. To look
// ahead through them all would hold up the page.
const most_frost_candidates = 6

// `foresight` is how many moves it looks ahead, counting both sides'.
pub table Skill | title: Str   | foresight: Int {
  deckhand      | "Deckhand"   | 1
  pilot         | "Pilot"      | 4
  ice_master    | "Ice master" | 8
}

pub Skill is Json

// Chooses a channel for the side whose turn it is.
pub fn choose(winter: Winter, skill: Skill) -> Int? {
  claim (result is none) == every at in 0..winter.channels.size { not winter.allows(at) }
  claim if result is some(at) { winter.allows(at) }

  // The frost strikes at the current bottleneck whenever the rules let it.
  claim if winter.turn() == :frost and winter.survey.bottleneck.any(at => winter.allows(at)) {
    result is some(chosen) and winter.survey.bottleneck.has(chosen)
  }

  moves = candidates(winter)

  // Just following the bottleneck is strong play, so the deckhand gives a beginner some chances.
  if skill == :deckhand and winter.day() % 3 == 0 { return moves.last() }
  sign = if winter.turn() == :captain { -1 } else { 1 }
  moves.min_by(at => sign * outlook(winter, at, skill.foresight, Bounds {}))
}

// The moves that are worth a look. The likeliest come first, and so win a tie.
fn candidates(winter: Winter) -> List<Int> {
  allowed = winter.allowed_moves()
  if winter.turn() == :captain { return toward_bottleneck(winter, allowed) }
  telling = allowed.filter(at => winter.survey.bottleneck.has(at))
  var worthwhile = if telling.is_empty() { allowed } else { telling }
  worthwhile.sort_by(at => winter.channels[at].width)
  worthwhile[..min(worthwhile.size, most_frost_candidates)]
}

// The captain would rather sail the bottleneck, or else toward it, and widen what's narrowest.
fn toward_bottleneck(winter: Winter, moves: [Int]) -> List<Int> {
  days = days_from_bottleneck(winter)
  moves.sorted_by(at => {
    channel = winter.channels[at]
    arrival = channel.other_end(winter.icebreaker)
    (not winter.survey.bottleneck.has(at), days[arrival], channel.width)
  })
}

// How long the icebreaker would take from each place to an end of a channel in the bottleneck.
fn days_from_bottleneck(winter: Winter) -> List<Int> {
  var days = List.filled(place_count, place_count)
  for at in winter.survey.bottleneck {
    days[winter.channels[at].from] = 0
    days[winter.channels[at].to] = 0
  }

  for day in 0..place_count {
    if not days.has(day) { break }
    for channel in winter.channels {
      if channel.width == 0 { continue }
      days[channel.to] = min(days[channel.to], days[channel.from] + 1)
      days[channel.from] = min(days[channel.from], days[channel.to] + 1)
    }
  }

  days
}

// By earlier choices, the captain can already be sure of `floor`, and the frost of `ceiling`.
data Bounds { floor: Int = 0, ceiling: Int = Int.max_value() }

// The winter's likely total after a move, if both sides then play well. This is alpha-beta search.
fn outlook(before: Winter, at: Int, foresight: Int, given: Bounds) -> Int {
  winter = before.after(at) else panic("a candidate wasn't allowed")
  if foresight <= 1 or winter.is_over() {
    return winter.total() + winter.survey.ships * (sailing_days.size - winter.convoys.size)
  }

  var bounds = given
  for reply in candidates(winter) {
    total = outlook(winter, reply, foresight - 1, bounds)
    match winter.turn() {
      :captain => bounds.floor = max(bounds.floor, total)
      :frost => bounds.ceiling = min(bounds.ceiling, total)
    }

    if bounds.floor >= bounds.ceiling { break }
  }

  if winter.turn() == :captain { bounds.floor } else { bounds.ceiling }
}
