import ./chart { ChartNumber }
import ./fixtures { free_moves, spent, wandering_winter }
import ./opponent { choose }

test "as the frost, the deckhand does the most damage that it can, except on every third night" {
  for winter in wandering_winter(each(1, 2, 3), 1, :deckhand, has_supplies: false) {
    targets = winter.survey.bottleneck.filter_map(at => winter.effect_of(Move(at)))
    if winter.turn() == :captain or targets.is_empty() { continue }
    chosen = winter.effect_of(choose(winter, :deckhand) else panic("there's always a move"))
    if winter.day() is 3 | 6 | 9 {
      expect chosen?.channel.width == targets.map(effect => effect.channel.width).max()
    } else {
      expect chosen?.new_ships == targets.map(effect => effect.new_ships).min()
    }
  }
}

fn gain(winter: Winter, move: Move) -> Int {
  effect = winter.effect_of(move) else panic("that move isn't allowed")
  effect.new_ships - effect.old_ships
}

test "the deckhand spends only coal, and just when that's the one way to grow the convoy" (
  number: ChartNumber,
  seed: u32,
) {
  for winter in wandering_winter(number, seed, none, has_supplies: true) {
    chosen = choose(winter, :deckhand) else continue
    most = winter.allowed_moves().map(move => gain(winter, move)).max() else 0
    is_stuck = free_moves(winter).all(move => gain(winter, move) <= 0)
    is_due = is_stuck and most > 0 and winter.day() is not (3 | 6 | 9 | 12)
    expect not chosen.is_snap and (spent(winter, chosen) > 0) == is_due
    if not is_due { continue }
    best = winter.allowed_moves().filter(move => gain(winter, move) == most)
    expect best.has(chosen) and best.all(move => spent(winter, move) >= spent(winter, chosen))
  }
}
