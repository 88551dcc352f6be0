import ./fixtures { two_lanes_after }
import ./network { Channel, harbor, sea }
import ./opponent { Skill, choose }

test "the captain widens the bottleneck and not the wide channel beside it" {
  expect choose(two_lanes_after([]), :deckhand) == Move(0)
}

test "the captain heads for a bottleneck that's too far off to see a gain from" {
  winter = Winter([
    Channel { from: harbor, to: 5, width: 4 },
    Channel { from: harbor, to: 2, width: 9 },
    Channel { from: 2, to: 3, width: 9 },
    Channel { from: 3, to: 4, width: 9 },
    Channel { from: 4, to: sea, width: 5 },
  ])
  expect choose(winter, :deckhand) == Move(1)
}

// The icebreaker lies halfway along a single lane on an odd day. The lane's first channel and its
// last were both 8 wide, until the frost narrowed one of them last night.
fn halfway_along(day: Int, narrowed: Int) -> Winter {
  var winter = Winter([
    Channel { from: harbor, to: 2, width: 5 },
    Channel { from: 2, to: 3, width: 30 },
    Channel { from: 3, to: 4, width: 30 },
    Channel { from: 4, to: sea, width: 8 },
    Channel { from: 8, to: 9, width: 30 },
  ])
  winter.play(Move(0))
  for _ in 2..day {
    winter.play(Move(4))
    winter.play(Move(1))
  }

  winter.play(Move(narrowed))
  expect winter.day() == day and winter.icebreaker == 3 and winter.survey.bottleneck == [narrowed]
  winter
}

// Whether the captain sails toward the narrowed channel, at each level from the lowest.
fn turns_toward(day: Int, narrowed: Int) -> List<Bool> {
  way = if narrowed == 0 { 1 } else { 2 }
  Skill.all.map(skill => choose(halfway_along(day, narrowed), skill) == Move(way))
}

test "at every level, the captain turns to wherever the frost has just moved the bottleneck" {
  expect turns_toward(each(7, 11), each(0, 3)) == [true, true, true]
}

// With time in hand, it pays to guard the other end first, and widen the bottleneck just before the
// convoy sails.
test "the ice master may feint, and on every third day the deckhand turns the wrong way" {
  narrowed = each(0, 3)
  expect turns_toward(5, narrowed) == [true, true, false]
  expect turns_toward(each(3, 9), narrowed) == [false, true, false]
}

test "the captain goes round a lock to reach the bottleneck" {
  winter = Winter([
    Channel { from: harbor, to: 2, width: 20 },
    Channel { from: 2, to: 5, width: 0 },
    Channel { from: harbor, to: 3, width: 30 },
    Channel { from: 3, to: 4, width: 30 },
    Channel { from: 4, to: 5, width: 30 },
    Channel { from: 5, to: sea, width: 9 },
  ])
  expect choose(winter, each(Skill.all)) == Move(2)
}
