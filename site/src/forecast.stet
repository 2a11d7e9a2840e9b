// What a poke would do, which the player sees before making it.
import ./heap { Turn }
import ./piece { pieces }

pub data Landing { column: Int, row: Int, length: Int }

// `catching` and `crumbling` are indexes of sections.
pub data Forecast {
  catching: List<Int> = [],
  crumbling: List<Int> = [],
  landings: List<Landing> = [],
}

pub fn forecast_of(turn: Turn) -> Forecast {
  after = turn.after.sections
  var forecast = Forecast {}
  for index, before in turn.before {
    if before.is_wood() and after[index].is_ember() { forecast.catching.push(index) }
    if before.is_ember() and after[index].is_ash() { forecast.crumbling.push(index) }
  }

  for piece in pieces(after) {
    first = after[piece.first]
    if first.row < turn.before[piece.first].row {
      forecast.landings.push(Landing {
        column: first.column,
        row: first.row,
        length: piece.length(),
      })
    }
  }

  forecast
}
