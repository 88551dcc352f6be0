import ./chart { Chart, ChartNumber }
import ./fixtures { two_lanes_after }
import ./network { Channel, harbor, sea }

fn total_between(
  number: ChartNumber,
  captain: Skill,
  frost: Skill,
  has_supplies: Bool = false,
) -> Int {
  var winter = Winter(Chart(number).channels, has_supplies: has_supplies)
  while choose(winter, if winter.turn() == :captain { captain } else { frost }) is some(move) {
    winter.play(move)
  }

  expect winter.is_over()
  winter.total()
}

test "the frost follows the bottleneck when the captain moves it" {
  expect two_lanes_after([]).survey.bottleneck == [0, 3, 4]
  expect choose(two_lanes_after([0]), each(Skill.all)) == Move(3)

  // Nine trips along channel 0 leave the last stretch to the sea as the narrowest.
  late = two_lanes_after([0, 1, 0, 2, 0, 1, 0, 2, 0, 1, 0, 2, 0, 1, 0, 2, 0, 1, 0])
  expect late.survey.bottleneck == [2, 3]
  expect choose(late, :deckhand) == Move(3)
}

test "a more skillful captain brings more ships through" {
  set_time_limit(120s)
  charts: List<ChartNumber> = [1, 2, 3, 4]
  totals = Skill.all.map(skill => charts.sum(number => total_between(number, skill, :pilot)))
  expect totals[0] < totals[1] < totals[2]
}

test "without supplies, each pair of levels scores what it did before there were any" {
  set_time_limit(120s)
  totals = Skill.all.flat_map(captain => Skill.all.map(frost => total_between(2, captain, frost)))
  expect totals == [23, 21, 22, 31, 30, 34, 37, 38, 33]
}

test "with supplies, each pair of levels scores what it always has on chart 77" {
  set_time_limit(120s)
  totals = Skill.all.flat_map(captain => {
    Skill.all.map(frost => total_between(77, captain, frost, has_supplies: true))
  })

  expect totals == [30, 29, 28, 43, 39, 39, 44, 39, 39]
}

test "with supplies, each level does better than the one below, in both roles" {
  set_time_limit(300s)
  charts = List.filled_by(12, i => ChartNumber(i + 1))
  as_captain = Skill.all.map(
    skill => charts.sum(number => total_between(number, skill, :pilot, has_supplies: true))
  )
  as_frost = Skill.all.map(
    skill => charts.sum(number => total_between(number, :pilot, skill, has_supplies: true))
  )
  expect as_captain[0] < as_captain[1] < as_captain[2]
  expect as_frost[0] > as_frost[1] > as_frost[2]
}

test "nobody burns coal for nothing" {
  winter = Winter(
    [
      Channel { from: harbor, to: 2, width: 90 },
      Channel { from: 2, to: 3, width: 20 },
      Channel { from: 3, to: 4, width: 20 },
      Channel { from: 4, to: 5, width: 20 },
      Channel { from: 5, to: 6, width: 20 },
      Channel { from: 6, to: sea, width: 20 },
    ],
    has_supplies: true,
  )
  expect choose(winter, each(Skill.all)) == Move(0)
}
