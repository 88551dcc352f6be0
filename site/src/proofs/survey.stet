// The max-flow min-cut theorem, as far as a survey needs it.
part of survey

spec fn unreached(is_reached: [Bool]) -> Int { is_reached.count(it => not it) }

// How many of a channel's ships go out across a divide.
spec fn outward(channel: Channel, traffic: Int, is_inside: [Bool]) -> Int {
  require is_inside.size == place_count

  (if is_inside[channel.from] { traffic } else { 0 })
    - (if is_inside[channel.to] { traffic } else { 0 })
}

// Whether a channel can take no more ships out across a divide.
spec fn is_full(channel: Channel, traffic: Int, is_inside: [Bool]) -> Bool {
  require is_inside.size == place_count

  if channel.crosses(is_inside) {
    outward(channel, traffic, is_inside) == channel.width
  } else {
    true
  }
}

spec fn harbor_alone() -> [Bool] { range_list(0, place_count).map(place => place == harbor) }

spec fn harbor_width(channels: [Channel]) -> Int { width_across(channels, harbor_alone()) }

// Changing one channel's traffic only affects the places at its ends.
proof fn outflow_after_change(channels: [Channel], before: [Int], after: [Int], at: Int) {
  require before.size == channels.size and after.size == channels.size and 0 <= at < channels.size
  require every i in 0..channels.size { i == at or before[i] == after[i] }
  claim every place in 0..place_count {
    outflow(channels, after, place)
      == outflow(channels, before, place)
        + loss(place, channels[at].from, channels[at].to, after[at] - before[at])
  } by {
    sum_differs_at(
      range_list(0, channels.size),
      at,
      i => loss(place, channels[i].from, channels[i].to, before[i]),
      i => loss(place, channels[i].from, channels[i].to, after[i]),
    )
  }
}

// What a place loses, if it's inside the divide.
spec fn loss_inside(is_inside: [Bool], place: Int, from: Int, to: Int, ships: Int) -> Int {
  if 0 <= place < is_inside.size and is_inside[place] { loss(place, from, to, ships) } else { 0 }
}

// What a place loses to one channel, if it's inside the divide.
spec fn share(channels: [Channel], traffic: [Int], is_inside: [Bool], place: Int, i: Int) -> Int {
  if not (0 <= i < channels.size and i < traffic.size) { return 0 }
  loss_inside(is_inside, place, channels[i].from, channels[i].to, traffic[i])
}

// Among the first `count` places, only the two ends of a movement lose or gain by it.
proof fn only_ends_count(is_inside: [Bool], from: Int, to: Int, ships: Int, count: Int) {
  require 0 <= count <= is_inside.size and 0 <= from and 0 <= to
  claim range_list(0, count).sum(place => loss_inside(is_inside, place, from, to, ships))
    == (if from < count and is_inside[from] { ships } else { 0 })
      - (if to < count and is_inside[to] { ships } else { 0 })

  if count > 0 { only_ends_count(is_inside, from, to, ships, count - 1) }
}

// The whole convoy crosses every divide. To see that, add up what the places inside lose, first
// place by place and then channel by channel.
proof fn convoy_crosses(channels: [Channel], traffic: [Int], ships: Int, is_inside: [Bool]) {
  require is_convoy(channels, traffic, ships) and is_divide(is_inside)
  claim range_list(0, channels.size).sum(i => outward(channels[i], traffic[i], is_inside)) == ships

  places = range_list(0, place_count)
  positions = range_list(0, channels.size)

  prove every i in positions {
    outward(channels[i], traffic[i], is_inside)
      == places.sum(place => share(channels, traffic, is_inside, place, i))
  } by {
    only_ends_count(is_inside, channels[i].from, channels[i].to, traffic[i], place_count)
  }

  sum_by_rows_or_columns(
    places,
    positions,
    (place, i) => share(channels, traffic, is_inside, place, i),
    place => loss_inside(is_inside, place, harbor, sea, ships),
    i => places.sum(place => share(channels, traffic, is_inside, place, i)),
  )
  only_ends_count(is_inside, harbor, sea, ships, place_count)
}

proof fn divide_limits_convoy(channels: [Channel], traffic: [Int], ships: Int, is_inside: [Bool]) {
  require is_convoy(channels, traffic, ships) and is_divide(is_inside)
  claim ships <= width_across(channels, is_inside)

  convoy_crosses(channels, traffic, ships, is_inside)
}

proof fn harbor_limits_convoy(channels: [Channel], traffic: [Int], ships: Int) {
  require is_convoy(channels, traffic, ships)
  claim ships <= harbor_width(channels)

  divide_limits_convoy(channels, traffic, ships, harbor_alone())
}

// A convoy that fills a divide is as large as that is wide, and so no convoy is larger.
proof fn full_divide_is_narrowest(
  channels: [Channel],
  traffic: [Int],
  ships: Int,
  is_inside: [Bool],
) {
  require is_convoy(channels, traffic, ships) and is_divide(is_inside)
  require every i in 0..channels.size { is_full(channels[i], traffic[i], is_inside) }
  claim ships == width_across(channels, is_inside)
  claim carries_at_most(channels, ships)

  convoy_crosses(channels, traffic, ships, is_inside)
  sum_same(
    range_list(0, channels.size),
    i => outward(channels[i], traffic[i], is_inside),
    i => if channels[i].crosses(is_inside) { channels[i].width } else { 0 },
  )
  prove every other: List<Int> {
    every count: Int {
      if is_convoy(channels, other, count) { count <= ships }
    }
  } by {
    divide_limits_convoy(channels, other, count, is_inside)
  }
}

// A divide that's only as wide as the convoy has no room left in any of its channels.
proof fn tight_divide_is_full(channels: [Channel], traffic: [Int], is_inside: [Bool], at: Int) {
  require is_divide(is_inside) and 0 <= at < channels.size
  require is_convoy(channels, traffic, width_across(channels, is_inside))
  claim is_full(channels[at], traffic[at], is_inside)

  convoy_crosses(channels, traffic, width_across(channels, is_inside), is_inside)

  // The other channels carry no more than their widths, so they can't make up for this one.
  positions = range_list(0, channels.size)
  sum_without(positions, at, i => outward(channels[i], traffic[i], is_inside))
}

// The search only takes channels that have room, so it never gets across a full divide.
proof fn search_stays_inside(
  channels: [Channel],
  traffic: [Int],
  search: Search,
  is_inside: [Bool],
  place: Place,
) {
  require search.leads_home(channels, traffic) and search.is_reached[place] and is_divide(is_inside)
  require every i in 0..channels.size { is_full(channels[i], traffic[i], is_inside) }
  claim is_inside[place]
  decreases search.steps[place]

  if place != harbor {
    came_from = channels[search.via[place]].other_end(place)
    search_stays_inside(channels, traffic, search, is_inside, came_from)
  }
}

proof fn search_stops_at_nearest(channels: [Channel], traffic: [Int], ships: Int, search: Search) {
  require is_convoy(channels, traffic, ships) and search.leads_home(channels, traffic)
  claim is_nearest(search.is_reached, channels, ships)

  prove every other: List<Bool> {
    if is_divide(other) and width_across(channels, other) == ships {
      every place in 0..place_count {
        if search.is_reached[place] { other[place] }
      }
    }
  } by {
    prove every i in 0..channels.size { is_full(channels[i], traffic[i], other) } by {
      tight_divide_is_full(channels, traffic, other, i)
    }

    prove every place in 0..place_count {
      if search.is_reached[place] { other[place] }
    } by {
      search_stays_inside(channels, traffic, search, other, place)
    }
  }
}

// After one channel's width changes, the new convoy still has to cross the old bottleneck's divide.
pub proof fn old_bottleneck_limits_convoy(
  before: [Channel],
  old_survey: Survey,
  after: [Channel],
  new_survey: Survey,
  at: Int,
) {
  require old_survey.describes(before) and new_survey.describes(after)
  require 0 <= at < after.size and has_set_width(before, after, at, after[at].width)
  require before[at].width > 0

  spec gain = if old_survey.bottleneck.has(at) { after[at].width - before[at].width } else { 0 }
  claim new_survey.ships <= old_survey.ships + gain

  is_inside = old_survey.is_inside
  divide_limits_convoy(after, new_survey.traffic, new_survey.ships, is_inside)
  sum_differs_at(
    range_list(0, before.size),
    at,
    i => if before[i].crosses(is_inside) { before[i].width } else { 0 },
    i => if after[i].crosses(is_inside) { after[i].width } else { 0 },
  )
}
