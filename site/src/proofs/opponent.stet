// Why days_from_bottleneck finds the true distances, though it may stop early.
part of opponent

// Each place is no further from the bottleneck than its number of days says.
spec fn are_enough(winter: Winter, days: [Int]) -> Bool {
  days.size == place_count and every place in 0..place_count {
    0 <= days[place] <= place_count
      and every limit in days[place]..place_count { is_within(winter, place, limit) }
  }
}

// A channel offers no short cut from any place that's fewer than `rounds` days away.
spec fn is_settled(channel: Channel, days: [Int], rounds: Int) -> Bool {
  require days.size == place_count

  (from, to) = (days[channel.from], days[channel.to])
  channel.width == 0 or min(from, to) >= rounds or -1 <= from - to <= 1
}

spec fn are_settled(winter: Winter, days: [Int], rounds: Int) -> Bool {
  require days.size == place_count

  every channel in winter.channels { is_settled(channel, days, rounds) }
    and every at in winter.survey.bottleneck {
      days[winter.channels[at].from] == 0 and days[winter.channels[at].to] == 0
    }
}

// If no place is just `rounds` days away, then none that can be reached is further than that.
proof fn settled_days_are_fewest(winter: Winter, days: [Int], rounds: Int, place: Int, limit: Int) {
  require days.size == place_count and are_settled(winter, days, rounds)
  require 0 <= place < place_count and 0 <= limit and is_within(winter, place, limit)
  require 0 <= rounds and (limit <= rounds or not days.has(rounds))
  claim days[place] <= min(limit, rounds)
  decreases limit

  if limit > 0 {
    prove every next in 0..place_count {
      if is_within(winter, next, limit - 1) { days[next] <= min(limit - 1, rounds) }
    } by {
      settled_days_are_fewest(winter, days, rounds, next, limit - 1)
    }
  }
}
