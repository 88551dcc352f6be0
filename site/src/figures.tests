import random
import ./chart { Chart, ChartNumber, channel_name }
import ./game { Setup, replay }
import ./helpers { steps_on }

fn named(chart: ChartNumber, moves: [Str], is_snap: Bool = false) -> List<Text> {
  winter = replay(Setup { chart, has_supplies: true }, steps_on(chart, moves)).winter
  figures_for(winter, is_snap).map(it => "{channel_name(winter.channels[it.at])} {it.change}")
}

test "the captain's figures are gains, with the largest first and ties in the chart's order" {
  expect named(10, []) == ["Mink–Sea 2", "Hare–Loon 1", "Krill–Narwhal 1", "Mink–Narwhal 1"]
  expect named(14, []) == ["Cod–Gull 2", "Harbor–Auk 1", "Harbor–Bear 1", "Bear–Cod 1"]
}

test "the frost's figures are losses, with the largest first, and depend on the snap" {
  expect named(36, ["Auk–Dunlin"]) == ["Cod–Gull -2", "Harbor–Auk -1", "Harbor–Bear -1"]
  expect named(36, ["Auk–Dunlin"], is_snap: true)
    == ["Harbor–Auk -2", "Harbor–Bear -2", "Cod–Gull -2"]
}

test "the figures are what the log would say of each allowed move, all through a winter" (
  number: ChartNumber,
  seed: u32,
  has_supplies: Bool,
) {
  var rng = random.new(seed)
  var winter = Winter(Chart(number).channels, has_supplies: has_supplies)
  while rng.choice(winter.allowed_moves()) is some(move) {
    effect = winter.effect_of(move) else panic("that move was allowed")
    shown = figures_for(winter, move.is_snap).filter(it => it.at == move.at).map(it => it.change)
    expect shown == [effect.new_ships - effect.old_ships].filter(change => change != 0)
    winter.play(move)
  }

  expect figures_for(winter, false) == []
}
