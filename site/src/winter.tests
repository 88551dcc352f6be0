import ./network { sea }

// Two lanes lead from the harbor to the sea, by pools 2 and 3, and the last channel joins those.
pub fn two_lanes() -> Winter {
  Winter([
    Channel { from: harbor, to: 2, width: 2 },
    Channel { from: harbor, to: 3, width: 30 },
    Channel { from: 2, to: sea, width: 30 },
    Channel { from: 3, to: sea, width: 3 },
    Channel { from: 2, to: 3, width: 1 },
  ])
}

pub fn played(moves: [Int]) -> Winter {
  var winter = two_lanes()
  for at in moves { winter.play(at) }
  winter
}

fn widths(winter: Winter) -> List<Int> { winter.channels.map(channel => Int(channel.width)) }

test "the captain sails a channel beside the icebreaker, and widens it" {
  expect played([2]) fails Refusal.out_of_reach
  expect played([5]) fails Refusal.no_such_channel
  expect played([-1]) fails Refusal.no_such_channel
  expect two_lanes().survey.ships == 6
  winter = played([0])
  expect widths(winter) == [5, 30, 30, 3, 1]
  expect winter.icebreaker == 2 and winter.survey.ships == 9
}

test "the frost narrows a distant channel, and locks it once it's narrow" {
  expect played([0, 4]) fails Refusal.guarded
  expect widths(played([0, 3])) == [5, 30, 30, 2, 1]
  expect widths(played([0, 3, 0, 3])) == [8, 30, 30, 0, 1]
}

test "neither side can use a locked channel" {
  expect played([0, 3, 0, 3, 0, 3]) fails Refusal.locked
  expect played([0, 3, 0, 3, 1, 2, 3]) fails Refusal.locked
}

test "convoys follow the captain on days 4, 8 and 12, and then the winter is over" {
  var winter = two_lanes()
  for day in 1..=12 {
    expect winter.day() == day
    winter.play(0)
    expect winter.convoys.size == day / 4
    if day < 12 {
      winter.play(if day % 2 == 1 { 1 } else { 2 })
    }
  }

  // The first two are held back by channels 0, 3 and 4, and the last by channels 2 and 3.
  expect winter.convoys == [14 + 3 + 1, 26 + 3 + 1, 25 + 3]
  expect winter.total() == 76 and winter.is_over()
  expect winter.refusal(2) == :winter_is_over
}

test "the winter ends when its last lane is locked, and the convoys still to come count 0" {
  var winter = Winter([
    Channel { from: harbor, to: 2, width: 5 },
    Channel { from: 2, to: 3, width: 9 },
    Channel { from: 3, to: sea, width: each(2, 4, 5, 9, 12) },
  ])
  nights = winter.channels[2].width - 1
  for _ in 0..nights {
    expect not winter.is_over()
    winter.play(0)
    winter.play(2)
  }

  expect winter.is_iced_in() and winter.is_over() and winter.allowed_moves() == []
  expect winter.refusal(0) == :winter_is_over
  expect winter.convoys == match nights {
    1 | 3 => [0, 0, 0]
    4 => [2, 0, 0]
    8 => [6, 2, 0]
    else => [9, 5, 0]
  }
}
