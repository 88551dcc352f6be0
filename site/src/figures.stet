// Where a move would change the convoy at once, and by how much.
import ./winter { Move, Winter }

// Choosing the channel at this position would add `change` ships, which is negative for a loss.
pub data Figure { at: Int, change: Int }

// The figures for the side whose turn it is, with a snap ready or without.
pub fn figures_for(winter: Winter, is_snap: Bool) -> List<Figure> {
  // A figure is exactly what making its move does to the convoy.
  claim every figure in result {
    winter.allows(Move(figure.at, is_snap: is_snap))
      and figure.change != 0
      and if winter.after(Move(figure.at, is_snap: is_snap)) returns some(next) {
        next.survey.ships == winter.survey.ships + figure.change
      }
  }

  // Every allowed move that would change the convoy has one.
  claim every at: Int {
    if winter.after(Move(at, is_snap: is_snap)) returns some(next) {
      next.survey.ships == winter.survey.ships or any figure in result { figure.at == at }
    }
  }

  // The largest change comes first, and ties are in the chart's order.
  claim every i in 1..result.size {
    result[i - 1].change.abs() > result[i].change.abs()
      or (result[i - 1].change.abs() == result[i].change.abs() and result[i - 1].at < result[i].at)
  }

  // No figure draws a player to a move that helps the other side, or takes ships that aren't there.
  claim every figure in result {
    (figure.change > 0) == (winter.turn() == :captain) and winter.survey.ships + figure.change >= 0
  }

  var figures = List<Figure>()
  for at in 0..winter.channels.size {
    invariant every i, figure in figures {
      figure.at < at and every j in 0..i { figures[j].at < figure.at }
    }

    invariant every seen in 0..at {
      if winter.after(Move(seen, is_snap: is_snap)) returns some(next) {
        next.survey.ships == winter.survey.ships or any figure in figures { figure.at == seen }
      }
    }

    next = winter.after(Move(at, is_snap: is_snap)) else continue
    change = Int(next.survey.ships) - winter.survey.ships
    if change != 0 { figures.push(Figure { at, change }) }
  }

  figures.sorted_by(figure => (-figure.change.abs(), figure.at))
}
