import random
import ./chart { Chart, ChartNumber, place_names }
import ./fixtures { channel_named, two_lanes_after, winter_after }
import ./network { sea }

fn widths(winter: Winter) -> List<Int> { winter.channels.map(channel => Int(channel.width)) }

test "the captain sails a channel beside the icebreaker, and widens it" {
  expect two_lanes_after([2]) fails Refusal.out_of_reach
  expect two_lanes_after([5]) fails Refusal.no_such_channel
  expect two_lanes_after([-1]) fails Refusal.no_such_channel
  expect two_lanes_after([]).survey.ships == 6
  winter = two_lanes_after([0])
  expect widths(winter) == [5, 30, 30, 3, 1]
  expect winter.icebreaker == 2 and winter.survey.ships == 9
}

test "the frost narrows a distant channel, and locks it once it's narrow" {
  expect two_lanes_after([0, 4]) fails Refusal.guarded
  expect widths(two_lanes_after([0, 3])) == [5, 30, 30, 2, 1]
  expect widths(two_lanes_after([0, 3, 0, 3])) == [8, 30, 30, 0, 1]
}

test "neither side can use a locked channel" {
  expect two_lanes_after([0, 3, 0, 3, 0, 3]) fails Refusal.locked
  expect two_lanes_after([0, 3, 0, 3, 1, 2, 3]) fails Refusal.locked
}

test "convoys follow the captain on days 4, 8 and 12, and then the winter is over" {
  var winter = two_lanes_after([])
  for day in 1..=12 {
    expect winter.day() == day
    winter.play(Move(0))
    expect winter.convoys.size == day / 4
    if day < 12 {
      winter.play(Move(if day % 2 == 1 { 1 } else { 2 }))
    }
  }

  // The first two are held back by channels 0, 3 and 4, and the last by channels 2 and 3.
  expect winter.convoys == [14 + 3 + 1, 26 + 3 + 1, 25 + 3]
  expect winter.total() == 76 and winter.is_over()
  expect winter.refusal(Move(2)) == :winter_is_over
}

test "the winter ends when its last lane is locked, and the convoys still to come count 0" {
  var winter = Winter([
    Channel { from: harbor, to: 2, width: 5 },
    Channel { from: 2, to: 3, width: 9 },
    Channel { from: 3, to: sea, width: each(2, 4, 5, 9, 12) },
  ])
  nights = winter.channels[2].width - 1
  for _ in 0..nights {
    expect not winter.is_over()
    winter.play(Move(0))
    winter.play(Move(2))
  }

  expect winter.is_iced_in() and winter.is_over() and winter.allowed_moves() == []
  expect winter.refusal(Move(0)) == :winter_is_over
  expect winter.convoys == match nights {
    1 | 3 => [0, 0, 0]
    4 => [2, 0, 0]
    8 => [6, 2, 0]
    else => [9, 5, 0]
  }
}

fn berth_and_coal(winter: Winter) -> (Text, Int) { (place_names[winter.icebreaker], winter.coal) }

test "the icebreaker steams to a channel's nearer end for a sack a step, and widens only that one" {
  winter = winter_after(1, ["Eider–Ivory"])
  expect berth_and_coal(winter) == ("Ivory", 4) and winter.survey.ships == 14
  var expected = widths(winter_after(1, []))
  expected[channel_named(winter.channels, "Eider–Ivory")] = 5
  expect widths(winter) == expected
  expect berth_and_coal(winter_after(1, ["Harbor–Auk"])) == ("Auk", 6)
}

test "if a channel's ends are equally near, the icebreaker starts from the one named first" {
  expect berth_and_coal(winter_after(1, ["Auk–Bear"])) == ("Bear", 5)
}

test "a lock on the way makes a channel cost more" {
  expect berth_and_coal(winter_after(1, ["Harbor–Auk", "Fox–Gull", "Ivory–Mink"])) == ("Mink", 4)
  expect berth_and_coal(winter_after(1, ["Harbor–Auk", "Eider–Ivory", "Ivory–Mink"])) == ("Mink", 3)
}

test "a channel that costs too much is refused, and one that takes the last sack isn't" {
  expect berth_and_coal(winter_after(1, ["Mink–Sea"])) == ("Sea", 2)
  expect winter_after(1, ["Mink–Sea", "Eider–Ivory", "Auk–Dunlin"]) fails Refusal.too_costly(3, 2)
  expect berth_and_coal(winter_after(1, ["Mink–Sea", "Eider–Ivory", "Dunlin–Hare"]))
    == ("Dunlin", 0)
}

test "a channel that locks have cut off is refused, however much coal there is" {
  var winter = Winter(
    [
      Channel { from: harbor, to: sea, width: 5 },
      Channel { from: harbor, to: 2, width: 2 },
      Channel { from: 2, to: 3, width: 5 },
    ],
    has_supplies: true,
  )
  expect winter.allows(Move(2))
  winter.play(Move(0))
  winter.play(Move(1))
  expect winter.refusal(Move(2)) == :cut_off
}

fn snap(edit winter: Winter, name: Str) {
  winter.play(Move(channel_named(winter.channels, name), is_snap: true))
}

test "a snap counts as two nights, and is kept if one would lock the channel" {
  (name, width, snaps) =
    each(("Mink–Sea", 3, 1), ("Jaeger–Narwhal", 2, 1), ("Dunlin–Hare", 0, 1), ("Eider–Ivory", 0, 2))
  var winter = winter_after(1, ["Harbor–Auk"])
  var expected = widths(winter)
  expected[channel_named(winter.channels, name)] = width
  snap(edit winter, name)
  expect widths(winter) == expected and winter.snaps == snaps and winter.coal == 6
}

test "a snap is refused beside the icebreaker, by day, without supplies, and once both are spent" {
  var winter = winter_after(1, ["Harbor–Auk"])
  expect snap(edit winter, "Auk–Dunlin") fails Refusal.guarded
  expect two_lanes_after([0]).refusal(Move(3, is_snap: true)) == :no_snap
  for name in ["Dunlin–Hare", "Krill–Narwhal"] {
    snap(edit winter, name)
    expect snap(edit winter, "Harbor–Auk") fails Refusal.no_snap
    winter.play(Move(0))
  }

  expect snap(edit winter, "Mink–Sea") fails Refusal.no_snap
}

// The rule for the captain's move, worked out by ripples that spread from the icebreaker. This
// gives the sacks that it burns, and the place where it ends.
fn plain_voyage(winter: Winter, channel: Channel) -> (Int, Place)? {
  var reached: List<Place> = [winter.icebreaker]
  for sacks in 0..=winter.coal {
    if reached.has(channel.from) { return (sacks, channel.to) }
    if reached.has(channel.to) { return (sacks, channel.from) }
    leads_on =
      winter.channels.filter(it => it.width > 0 and reached.any(place => it.touches(place)))
    reached = leads_on.flat_map(it => [it.from, it.to])
  }

  none
}

test "every channel costs what a plain search says, all through a winter" (
  number: ChartNumber,
  seed: u32,
  has_supplies: Bool,
) {
  var rng = random.new(seed)
  var winter = Winter(Chart(number).channels, has_supplies: has_supplies)
  while rng.choice(winter.allowed_moves()) is some(move) {
    for i, channel in winter.channels {
      if winter.turn() == :frost or channel.width == 0 { continue }
      expect winter.after(Move(i)).map(next => (winter.coal - next.coal, next.icebreaker))
        == plain_voyage(winter, channel)
    }

    winter.play(move)
  }
}
