// The channels, and what it means for ships to pass through them.

// A chart has a harbor, the sea, and up to fourteen pools where channels meet.
pub const place_count = 16
pub const harbor = 0
pub const sea = 1

pub type Place = Int where 0 <= it < place_count

// Ships can take a channel in either direction. One with no width is locked.
pub data Channel { from: Place, to: Place, width: Size } where from != to

pub fn Channel.touches(self, place: Place) -> Bool { @from == place or @to == place }

pub fn Channel.other_end(self, place: Place) -> Place {
  if place == @from { @to } else { @from }
}

// A divide puts each place on the harbor's side, or else on the sea's.
pub spec fn is_divide(is_inside: [Bool]) -> Bool {
  is_inside.size == place_count and is_inside[harbor] and not is_inside[sea]
}

pub fn Channel.crosses(self, is_inside: [Bool]) -> Bool {
  require is_inside.size == place_count

  is_inside[@from] != is_inside[@to]
}

// The combined width of the channels that cross a divide.
pub spec fn width_across(channels: [Channel], is_inside: [Bool]) -> Int {
  require is_inside.size == place_count

  range_list(0, channels.size)
    .sum(i => if channels[i].crosses(is_inside) { channels[i].width } else { 0 })
}

// Traffic has a number for each channel. It counts the ships that go from `from` to `to`, and is
// negative if they go the other way.
pub spec fn fits(channels: [Channel], traffic: [Int]) -> Bool {
  traffic.size == channels.size
    and every i in 0..channels.size { -channels[i].width <= traffic[i] <= channels[i].width }
}

// How many ships a place loses when `ships` of them go from one place to another.
pub spec fn loss(place: Int, from: Int, to: Int, ships: Int) -> Int {
  (if place == from { ships } else { 0 }) - (if place == to { ships } else { 0 })
}

// How many more ships leave a place than enter it.
pub spec fn outflow(channels: [Channel], traffic: [Int], place: Int) -> Int {
  require traffic.size == channels.size

  range_list(0, channels.size).sum(i => loss(place, channels[i].from, channels[i].to, traffic[i]))
}

// Whether this traffic takes `ships` from the harbor to the sea, with no channel carrying more than
// its width, and no ship appearing or vanishing on the way.
pub spec fn is_convoy(channels: [Channel], traffic: [Int], ships: Int) -> Bool {
  fits(channels, traffic) and every place in 0..place_count {
    outflow(channels, traffic, place) == loss(place, harbor, sea, ships)
  }
}

// Whether no way of sending ships gets more than `limit` of them through.
pub spec fn carries_at_most(channels: [Channel], limit: Int) -> Bool {
  every traffic: List<Int> {
    every ships: Int {
      if is_convoy(channels, traffic, ships) { ships <= limit }
    }
  }
}

// One channel has a new width, and nothing else has changed.
pub spec fn has_set_width(before: [Channel], after: [Channel], at: Int, width: Int) -> Bool {
  after.size == before.size and every i, channel in before {
    after[i].from == channel.from
      and after[i].to == channel.to
      and after[i].width == if i == at { width } else { channel.width }
  }
}

pub spec fn is_no_narrower(wide: [Channel], narrow: [Channel]) -> Bool {
  wide.size == narrow.size and every i, channel in narrow {
    wide[i].from == channel.from and wide[i].to == channel.to and wide[i].width >= channel.width
  }
}

pub proof fn wider_carries_it_too(narrow: [Channel], wide: [Channel], traffic: [Int], ships: Int) {
  require is_convoy(narrow, traffic, ships)
  claim if is_no_narrower(wide, narrow) { is_convoy(wide, traffic, ships) }
}
