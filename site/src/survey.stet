// Finds the largest convoy and its bottleneck, by Ford and Fulkerson's method: add a ship for as
// long as there's a way through, and then see where the search was stopped.
import ./network {
  Channel, Place, carries_at_most, fits, harbor, has_set_width, is_convoy, is_divide, loss, outflow,
  place_count, sea, width_across,
}

part proofs/survey

pub data Survey {
  ships: Size,
  traffic: List<Int>,
  // Which places lie on the harbor's side of the bottleneck.
  is_inside: List<Bool>,
  // The positions of the open channels that lead out of those places.
  bottleneck: List<Int>,
}

// The brief's rules: the convoy fits the channels, no larger one would, and the bottleneck is
// exactly as wide as the convoy. Of several such bottlenecks, it's the one nearest the harbor.
pub spec fn Survey.describes(self, channels: [Channel]) -> Bool {
  is_convoy(channels, @traffic, @ships)
    and carries_at_most(channels, @ships)
    and is_divide(@is_inside)
    and lists_crossings(@bottleneck, channels, @is_inside)
    and @bottleneck.sum(i => channels[i].width) == @ships
    and width_across(channels, @is_inside) == @ships
    and is_nearest(@is_inside, channels, @ships)
}

// Whether every divide of this width has at least these places on the harbor's side.
pub spec fn is_nearest(is_inside: [Bool], channels: [Channel], width: Int) -> Bool {
  require is_inside.size == place_count

  every other: List<Bool> {
    if is_divide(other) and width_across(channels, other) == width {
      every place in 0..place_count {
        if is_inside[place] { other[place] }
      }
    }
  }
}

// Whether `listed` has each open channel that crosses the divide, once, and no other.
pub spec fn lists_crossings(listed: [Int], channels: [Channel], is_inside: [Bool]) -> Bool {
  require is_inside.size == place_count

  every i in listed { 0 <= i < channels.size }
    and every at in 1..listed.size { listed[at - 1] < listed[at] }
    and every i in 0..channels.size {
      listed.has(i) == (channels[i].width > 0 and channels[i].crosses(is_inside))
    }
}

pub fn Survey.new(channels: [Channel]) -> Survey {
  claim result.describes(channels)

  claim terminates

  var traffic = List.filled(channels.size, 0)
  var ships: Size = 0
  loop {
    invariant is_convoy(channels, traffic, ships)
    decreases harbor_width(channels) - ships

    proof harbor_limits_convoy(channels, traffic, ships)
    search = explore(channels, traffic)
    if not search.is_reached[sea] {
      proof full_divide_is_narrowest(channels, traffic, ships, search.is_reached)
      proof search_stops_at_nearest(channels, traffic, ships, search)
      bottleneck = crossings(channels, search.is_reached)
      return Survey { ships, traffic, is_inside: search.is_reached, bottleneck }
    }

    add_ship(channels, edit traffic, search)
    ships += 1
  }
}

// The places that one more ship could get to. It would enter each by the channel `via`, after
// passing through `steps` channels.
type Search { is_reached: List<Bool>, via: List<Int>, steps: List<Size> }

// Going against the traffic is always possible, since the ships can trade the rest of their routes.
fn has_room(channel: Channel, traffic: Int, toward: Place) -> Bool {
  if toward == channel.to { traffic < channel.width } else { traffic > -channel.width }
}

spec fn Search.leads_home(self, channels: [Channel], traffic: [Int]) -> Bool {
  traffic.size == channels.size
    and @is_reached.size == place_count
    and @via.size == place_count
    and @steps.size == place_count
    and @is_reached[harbor]
    and every place in 1..place_count {
      if @is_reached[place] {
        0 <= @via[place] < channels.size
          and channels[@via[place]].touches(place)
          and has_room(channels[@via[place]], traffic[@via[place]], place)
          and @is_reached[channels[@via[place]].other_end(place)]
          and @steps[channels[@via[place]].other_end(place)] < @steps[place]
      }
    }
}

// Spreads out from the harbor, until no channel with room in it leads anywhere new.
fn explore(channels: [Channel], traffic: [Int]) -> Search {
  proved require fits(channels, traffic)
  claim result.leads_home(channels, traffic)
  claim every i in 0..channels.size { is_full(channels[i], traffic[i], result.is_reached) }
  claim terminates

  var search = Search {
    is_reached: List.filled(place_count, false),
    via: List.filled(place_count, 0),
    steps: List.filled(place_count, Size(0)),
  }

  search.is_reached[harbor] = true
  loop {
    decreases unreached(search.is_reached)

    spec left = unreached(search.is_reached)
    var has_spread = false
    for i, channel in channels {
      invariant unreached(search.is_reached) <= left - (if has_spread { 1 } else { 0 })
      invariant has_spread
        or every j in 0..i { is_full(channels[j], traffic[j], search.is_reached) }

      if not channel.crosses(search.is_reached) { continue }
      far = if search.is_reached[channel.from] { channel.to } else { channel.from }
      if not has_room(channel, traffic[i], far) { continue }
      search.is_reached[far] = true
      search.via[far] = i
      search.steps[far] = search.steps[channel.other_end(far)] + 1
      has_spread = true
    }

    if not has_spread { return search }
  }
}

// Follows the search back from the sea, and adds one ship to each channel on the way.
fn add_ship(channels: [Channel], edit traffic: List<Int>, search: Search) {
  proved require fits(channels, traffic)
  proved require search.leads_home(channels, traffic) and search.is_reached[sea]
  claim fits(channels, traffic)
  claim every place in 0..place_count {
    outflow(channels, traffic, place)
      == outflow(channels, old traffic, place) + loss(place, harbor, sea, 1)
  }

  claim terminates

  var at: Place = sea
  while at != harbor {
    invariant search.is_reached[at] and fits(channels, traffic)

    // The channels that are still to come haven't been touched, so they still have room.
    invariant every i, channel in channels {
      traffic[i] == (old traffic)[i]
        or max(search.steps[channel.from], search.steps[channel.to]) > search.steps[at]
    }

    // So far, the new ship goes from `at` to the sea.
    invariant every place in 0..place_count {
      outflow(channels, traffic, place)
        == outflow(channels, old traffic, place) + loss(place, at, sea, 1)
    }

    decreases search.steps[at]

    via = search.via[at]
    spec before = traffic
    traffic[via] += if at == channels[via].to { 1 } else { -1 }
    proof outflow_after_change(channels, before, traffic, via)
    at = channels[via].other_end(at)
  }
}

fn crossings(channels: [Channel], is_inside: [Bool]) -> List<Int> {
  proved require is_inside.size == place_count
  claim lists_crossings(result, channels, is_inside)
  claim result.sum(i => channels[i].width) == width_across(channels, is_inside)

  var found = List<Int>()
  for at, channel in channels {
    if channel.width > 0 and channel.crosses(is_inside) { found.push(at) }
  }

  found
}
