// Why `distances` finds the true ones, though it may stop early.
part of passage

// Each place is no further from a start than its number of steps says.
spec fn are_enough(channels: [Channel], starts: [Place], steps: [Int]) -> Bool {
  steps.size == place_count and every place in 0..place_count {
    0 <= steps[place] <= place_count
      and every limit in steps[place]..place_count { is_within(channels, starts, place, limit) }
  }
}

// A channel offers no short cut from any place that's fewer than `rounds` steps away.
spec fn is_settled(channel: Channel, steps: [Int], rounds: Int) -> Bool {
  require steps.size == place_count

  (from, to) = (steps[channel.from], steps[channel.to])
  channel.width == 0 or min(from, to) >= rounds or -1 <= from - to <= 1
}

spec fn are_settled(channels: [Channel], starts: [Place], steps: [Int], rounds: Int) -> Bool {
  require steps.size == place_count

  every channel in channels { is_settled(channel, steps, rounds) }
    and every start in starts { steps[start] == 0 }
}

// If no place is just `rounds` steps away, then none that can be reached is further than that.
proof fn settled_steps_are_fewest(
  channels: [Channel],
  starts: [Place],
  steps: [Int],
  rounds: Int,
  place: Int,
  limit: Int,
) {
  require steps.size == place_count and are_settled(channels, starts, steps, rounds)
  require 0 <= place < place_count and 0 <= limit and is_within(channels, starts, place, limit)
  require 0 <= rounds and (limit <= rounds or not steps.has(rounds))
  claim steps[place] <= min(limit, rounds)
  decreases limit

  if limit > 0 {
    prove every next in 0..place_count {
      if is_within(channels, starts, next, limit - 1) { steps[next] <= min(limit - 1, rounds) }
    } by {
      settled_steps_are_fewest(channels, starts, steps, rounds, next, limit - 1)
    }
  }
}
