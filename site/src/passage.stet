// How far the icebreaker has to go, by open channels.
import ./network { Channel, Place, place_count }

part proofs/passage

// Whether at most this many open channels lead to the place from one of the starts.
pub spec fn is_within(channels: [Channel], starts: [Place], place: Int, steps: Int) -> Bool {
  if any start in starts { start == place } { return true }
  steps > 0 and any channel in channels {
    channel.width > 0
      and ((channel.from == place and is_within(channels, starts, channel.to, steps - 1))
        or (channel.to == place and is_within(channels, starts, channel.from, steps - 1)))
  }
}

// The fewest open channels from any of the starts to each place, or place_count if there's no way.
pub fn distances(channels: [Channel], starts: [Place]) -> List<Int> {
  claim result.size == place_count and every place in 0..place_count {
    0 <= result[place] <= place_count and every limit in 0..place_count {
      (result[place] <= limit) == is_within(channels, starts, place, limit)
    }
  }

  var steps = List.filled(place_count, place_count)
  for start in starts { steps[start] = 0 }

  spec var rounds = 0
  for round in 0..place_count {
    invariant rounds == round and are_enough(channels, starts, steps)
    invariant are_settled(channels, starts, steps, round)

    if not steps.has(round) { break }
    for i, channel in channels {
      // No step that's been found is lost, or made too short.
      invariant are_enough(channels, starts, steps) and are_settled(channels, starts, steps, round)

      // Each channel that this round has looked at is settled for one more step.
      invariant every j in 0..i { is_settled(channels[j], steps, round + 1) }

      if channel.width == 0 { continue }
      steps[channel.to] = min(steps[channel.to], steps[channel.from] + 1)
      steps[channel.from] = min(steps[channel.from], steps[channel.to] + 1)
    }

    spec rounds += 1
  }

  prove every place in 0..place_count {
    every limit in 0..place_count {
      if is_within(channels, starts, place, limit) { steps[place] <= limit }
    }
  } by {
    settled_steps_are_fewest(channels, starts, steps, rounds, place, limit)
  }

  steps
}

// The end of a channel that's nearer to some place, and its distance from there.
pub data Approach { end: Place, steps: Int }

// If both ends are equally near, it's the one that's named first.
pub fn approach(channels: [Channel], origin: Place, channel: Channel) -> Approach {
  claim 0 <= result.steps <= place_count
  claim every limit in 0..place_count {
    (result.steps <= limit) == is_in_reach(channels, origin, channel, limit)
  }

  claim if result.steps < place_count {
    is_nearer_end(channels, origin, channel, result.end, result.steps)
  }

  if channel.touches(origin) { return Approach { end: origin, steps: 0 } }
  steps = distances(channels, [origin])
  end = if steps[channel.from] <= steps[channel.to] { channel.from } else { channel.to }
  Approach { end, steps: steps[end] }
}

// Whether at most this many open channels lead from the origin to either end of the channel.
pub spec fn is_in_reach(channels: [Channel], origin: Place, channel: Channel, steps: Int) -> Bool {
  is_within(channels, [origin], channel.from, steps)
    or is_within(channels, [origin], channel.to, steps)
}

// This many open channels lead to this end, fewer lead to neither, and a tie goes to the first.
pub spec fn is_nearer_end(
  channels: [Channel],
  origin: Place,
  channel: Channel,
  end: Place,
  steps: Int,
) -> Bool {
  is_within(channels, [origin], end, steps)
    and (steps == 0 or not is_in_reach(channels, origin, channel, steps - 1))
    and end
      == if is_within(channels, [origin], channel.from, steps) { channel.from } else { channel.to }
}

// Whether an open channel joins two places.
pub fn are_joined(channels: [Channel], one: Place, other: Place) -> Bool {
  channels.any(it => it.width > 0 and it.touches(one) and it.other_end(one) == other)
}

// Whether an open channel leads from each of these places to the next.
pub spec fn is_open_route(channels: [Channel], places: [Place]) -> Bool {
  every i in 1..places.size {
    any channel in channels {
      channel.width > 0
        and ((channel.from == places[i - 1] and channel.to == places[i])
          or (channel.to == places[i - 1] and channel.from == places[i]))
    }
  }
}

// The places on a shortest way from the origin to the goal, with both of those. There has to be
// one.
pub fn route(channels: [Channel], origin: Place, goal: Place) -> List<Place> {
  claim result.first() == origin and result.last() == goal and is_open_route(channels, result)
  claim every limit in 0..place_count {
    (result.size - 1 <= limit) == is_within(channels, [origin], goal, limit)
  }

  steps = distances(channels, [origin])
  var places: List<Place> = [goal]
  while places[0] != origin {
    invariant places.last() == goal and is_open_route(channels, places)
    invariant places.size - 1 + steps[places[0]] == steps[goal]

    at = places[0]
    back = channels.first_where(it => {
      it.width > 0 and it.touches(at) and steps[it.other_end(at)] == steps[at] - 1
    })

    places.insert(0, (back else panic("locks have cut the goal off")).other_end(at))
  }

  places
}
