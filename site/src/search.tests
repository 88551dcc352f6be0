import ./chart { Chart }
import ./fixtures { wandering_winter }
import ./opponent { choose }

fn plain_outlook(winter: Winter, moves_left: Int) -> Int {
  if moves_left == 0 or winter.is_over() {
    return winter.total() + winter.survey.ships * (3 - winter.convoys.size)
  }

  futures = candidates(winter).filter_map(move => winter.after(move))
  totals = futures.map(next => plain_outlook(next, moves_left - 1))
  (if winter.turn() == :captain { totals.max() } else { totals.min() }) else panic("no move")
}

test "cutting the search short never changes its answer" {
  var winter = Winter(Chart(each(1, 2)).channels, has_supplies: each(false, true))
  while choose(winter, :deckhand) is some(move) {
    found = outlook(winter, move, 4, Bounds {})
    winter.play(move)
    expect found == plain_outlook(winter, 3)
  }
}

test "in either role, the pilot makes the move that a plain search of two days finds best" {
  number = each(1, 2)
  for winter in wandering_winter(number, 1, :deckhand, has_supplies: each(false, true)) {
    chosen = choose(winter, :pilot) else continue
    next = winter.after(chosen) else panic("that move isn't allowed")
    expect plain_outlook(next, 3) == plain_outlook(winter, 4)
  }
}
