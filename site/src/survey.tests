fn network(rows: [(Place, Place, Size)]) -> List<Channel> {
  rows.map(((from, to, width)) => Channel { from, to, width })
}

test "a chain carries what its narrowest link does" {
  survey = Survey(network([(harbor, 2, 5), (3, 2, 2), (3, sea, 4)]))
  expect survey.ships == 2
  expect survey.traffic == [2, -2, 2]
  expect survey.bottleneck == [1]
}

test "a ship is rerouted if its way blocks two others" {
  // The first search takes the short cut from 2 to 3, which the second has to take back.
  survey = Survey(network([(harbor, 2, 1), (2, 3, 1), (3, sea, 1), (harbor, 3, 1), (2, sea, 1)]))
  expect survey.ships == 2
  expect survey.traffic == [1, 0, 1, 1, 1]
}

test "a locked channel carries nothing, and isn't in the bottleneck" {
  survey = Survey(network([(harbor, 2, 9), (2, sea, 0), (2, sea, 3)]))
  expect survey.ships == 3 and survey.bottleneck == [2]
}

test "with no way through, there's no convoy" {
  expect Survey([]).ships == 0
  survey = Survey(network([(harbor, 2, 9), (2, sea, 0)]))
  expect survey.ships == 0 and survey.bottleneck == []
}

test "of several equally tight lines, the bottleneck is the one nearest the harbor" {
  expect Survey(network([(harbor, 2, 3), (2, 3, 3), (3, sea, 3)])).bottleneck == [0]
  expect Survey(network([(sea, 3, 3), (3, 2, 3), (2, harbor, 4)])).bottleneck == [1]

  // Each of two lanes has a tie of its own, which makes four lines of width 5.
  lanes = network([(2, sea, 2), (harbor, 2, 2), (harbor, 3, 9), (3, 4, 3), (4, sea, 3)])
  expect Survey(lanes).bottleneck == [1, 3]
}

test "of two lines of locks, the divide is at the one nearest the harbor" {
  survey = Survey(network([(harbor, 2, 5), (2, 3, 0), (3, sea, 0)]))
  expect survey.is_inside[2] and not survey.is_inside[3]
}

type FewPlaces = Int where 0 <= it < 6
type SmallWidth = Int where 0 <= it <= 9

test "the convoy equals the narrowest of all the divides" (
  rows: List<(FewPlaces, FewPlaces, SmallWidth)>,
) {
  channels =
    rows.filter(row => row.0 != row.1).map(((from, to, width)) => Channel { from, to, width })
  var narrowest = Int.max_value()
  for pools in 0..16 {
    inside = pools * 4 + 1
    crossing = channels.filter(it => ((inside >> it.from) & 1) != ((inside >> it.to) & 1))
    narrowest = min(narrowest, crossing.sum(it => Int(it.width)))
  }

  expect Survey(channels).ships == narrowest
}
