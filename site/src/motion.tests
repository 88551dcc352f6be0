import random
import ./chart { ChartNumber, chart_count, place_names }
import ./fixtures { steps_on, voyage_to_sea }
import ./game { Setup, Step, replay }

const frame = 1.0 / 60.0

// Every pool is at least 18 from its middle to its edge, and every open channel at least 3.
fn is_afloat(spot: Point, game: Game) -> Bool {
  if game.chart.spots.any(pool => pool.distance_to(spot) < 18.0) { return true }
  for at, channel in game.winter.channels {
    if channel.width > 0 and game.chart.course(at).distance_to(spot) < 3.0 { return true }
  }

  false
}

fn watch(edit motion: Motion, game: Game, frames: Int) {
  for _ in 0..frames {
    motion.follow(game, false, frame)
    expect is_afloat(motion.icebreaker, game)
  }
}

fn is_berthed(motion: Motion, game: Game) -> Bool {
  motion.icebreaker.distance_to(game.chart.spots[game.winter.icebreaker]) < 0.1
}

const friends = Setup { chart: 11, computer: none }

fn whole_winter() -> List<Step> {
  steps_on(friends.chart, voyage_to_sea + ["Loon–Mink", "Narwhal–Sea"])
}

test "the icebreaker keeps off the land when two friends move quickly" {
  var game = Game(friends)
  var motion = at_rest(game, false)
  frames = each(1, 5, 15)
  for step in whole_winter() {
    expect game.advance(step)
    watch(edit motion, game, frames)
  }

  watch(edit motion, game, 90)
  expect is_berthed(motion, game)
}

test "the icebreaker keeps off the land when a swap of roles is undone" {
  var motion = at_rest(replay(friends, whole_winter() + [:swap_roles]), false)
  game = replay(friends, whole_winter())
  watch(edit motion, game, 90)
  expect is_berthed(motion, game) and place_names[game.winter.icebreaker] == "Narwhal"
}

// Any number of changes can come between two frames, from another tab or while this one is hidden.
test "however a match changes, the icebreaker is afloat in every frame, and gets to its place" (
  number: ChartNumber,
  seed: u32,
  has_supplies: Bool,
) {
  var rng = random.new(seed)
  var game = Game(Setup { chart: number, has_supplies })
  var motion = at_rest(game, false)
  var steps = List<Step>()
  for _ in 0..100 {
    match rng.below(40) {
      0 => {
        game = Game(Setup { chart: 1 + rng.below(chart_count), has_supplies })
        steps.clear()
      }
      1..=4 => {
        steps.truncate(max(steps.size - rng.between(1, 4), 0))
        game = replay(game.setup, steps)
      }
      else => {
        step = rng.choice(game.winter.allowed_moves()).map(Step.making) else :swap_roles
        if game.advance(step) { steps.push(step) }
      }
    }

    watch(edit motion, game, [0, 0, 1, 10, 30, 60][rng.below(6)])
  }

  watch(
    edit motion,
    game,
    90 + 25 * (game.log.last_where(it => it.deed == :widen)?.coal_spent else 0),
  )
  expect is_berthed(motion, game)
}

// The icebreaker is at Auk, and in another tab's match it's at Dunlin with Auk–Dunlin locked.
test "a locked channel is no way for the icebreaker" {
  setup = Setup { computer: none }
  var motion = at_rest(replay(setup, steps_on(1, ["Harbor–Auk"])), false)
  names = [
    "Harbor–Bear", "Auk–Dunlin", "Harbor–Bear", "Auk–Dunlin", "Harbor–Auk", "Mink–Sea",
    "Auk–Eider", "Mink–Sea", "Dunlin–Eider",
  ]
  game = replay(setup, steps_on(1, names))
  expect game.log[3].deed == :lock and place_names[game.winter.icebreaker] == "Dunlin"
  watch(edit motion, game, 90)
}

test "the icebreaker is seen to sail one channel, either way, and to turn back in it on Undo" {
  route = ["Harbor–Auk", "Eider–Ivory", "Auk–Dunlin"]
  (at_auk, at_dunlin) =
    (replay(friends, steps_on(11, route[..2])), replay(friends, steps_on(11, route)))
  (first, second) = each((at_auk, at_dunlin), (at_dunlin, at_auk))
  var motion = at_rest(first, false)
  watch(edit motion, second, 20)
  expect not is_berthed(motion, first) and not is_berthed(motion, second)
  watch(edit motion, first, 15)
  expect not is_berthed(motion, first)
  watch(edit motion, first, 6)
  expect is_berthed(motion, first)
}

const supplied = Setup { computer: none, has_supplies: true }

// The pools that the icebreaker is seen in as it makes the last of these moves. It never jumps.
fn pools_passed(names: [Str]) -> List<Text> {
  var motion = at_rest(replay(supplied, steps_on(1, names[..names.size - 1])), false)
  game = replay(supplied, steps_on(1, names))
  var passed = List<Text>()
  for _ in 0..240 {
    before = motion.icebreaker
    watch(edit motion, game, 1)
    expect before.distance_to(motion.icebreaker) < 15.0
    place = game.chart.spots.find_where(pool => pool.distance_to(motion.icebreaker) < 18.0)
    if place is some(at) and passed.last() != place_names[at] { passed.push(place_names[at]) }
  }

  passed
}

test "the icebreaker is seen to follow its route, even where one channel would be a short cut" {
  expect pools_passed(["Eider–Ivory"]) == ["Harbor", "Auk", "Eider", "Ivory"]
  expect pools_passed(["Auk–Bear"]) == ["Harbor", "Auk", "Bear"]
  expect pools_passed(["Harbor–Auk", "Eider–Ivory", "Ivory–Mink"])
    == ["Auk", "Dunlin", "Hare", "Ivory", "Mink"]
}

test "if the frost locks the route ahead of it, the icebreaker appears at its place" {
  var motion = at_rest(Game(supplied), false)
  watch(edit motion, replay(supplied, steps_on(1, ["Mink–Sea"])), 10)
  game = replay(supplied, steps_on(1, ["Mink–Sea", "Eider–Ivory"]))
  expect not is_berthed(motion, game)
  watch(edit motion, game, 1)
  expect is_berthed(motion, game)
}
