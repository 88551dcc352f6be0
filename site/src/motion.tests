import ./chart { place_names }
import ./game { Setup, Step, replay }
import ./helpers { steps_on, voyage_to_sea }

const frame = 1.0 / 60.0

// Every pool is at least 18 from its middle to its edge, and every open channel at least 3.
fn is_afloat(spot: Point, game: Game) -> Bool {
  if game.chart.spots.any(pool => pool.distance_to(spot) < 18.0) { return true }
  for at, channel in game.winter.channels {
    if channel.width > 0 and game.chart.course(at).distance_to(spot) < 3.0 { return true }
  }

  false
}

fn watch(edit motion: Motion, game: Game, frames: Int) {
  for _ in 0..frames {
    motion.follow(game, false, frame)
    expect is_afloat(motion.icebreaker, game)
  }
}

fn is_berthed(motion: Motion, game: Game) -> Bool {
  motion.icebreaker.distance_to(game.chart.spots[game.winter.icebreaker]) < 0.1
}

const friends = Setup { chart: 11, computer: none }

fn whole_winter() -> List<Step> {
  steps_on(friends.chart, voyage_to_sea + ["Loon–Mink", "Narwhal–Sea"])
}

test "the icebreaker keeps off the land when two friends move quickly" {
  var game = Game(friends)
  var motion = at_rest(game, false)
  frames = each(1, 5, 15)
  for step in whole_winter() {
    expect game.advance(step)
    watch(edit motion, game, frames)
  }

  watch(edit motion, game, 90)
  expect is_berthed(motion, game)
}

test "the icebreaker keeps off the land when a swap of roles is undone" {
  var motion = at_rest(replay(friends, whole_winter() + [:swap_roles]), false)
  game = replay(friends, whole_winter())
  watch(edit motion, game, 90)
  expect is_berthed(motion, game) and place_names[game.winter.icebreaker] == "Narwhal"
}
