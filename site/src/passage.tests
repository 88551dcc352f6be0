import ./network { harbor, sea }

// A ring of five places, in which one channel is locked, and a pool that's locked off.
fn ring() -> List<Channel> {
  rows: List<(Place, Place, Size)> = [
    (4, sea, 2),
    (3, 4, 2),
    (2, 3, 2),
    (harbor, 2, 2),
    (harbor, sea, 0),
    (2, 5, 0),
  ]
  rows.map(((from, to, width)) => Channel { from, to, width })
}

test "distances go round a lock, and from the nearest start" {
  expect distances(ring(), [harbor])[..6] == [0, 4, 1, 2, 3, place_count]
  expect distances(ring(), [harbor, sea])[..6] == [0, 0, 1, 2, 1, place_count]
  expect distances(ring(), []).all(steps => steps == place_count)
}

test "a route goes round a lock" {
  expect route(ring(), harbor, sea) == [harbor, 2, 3, 4, sea]
  expect route(ring(), 3, 3) == [3]
}
