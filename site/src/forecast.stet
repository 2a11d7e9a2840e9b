// What a poke would do, which the player sees before making it.
import ./heap { Turn }
import ./piece { Piece, is_piece, pieces }

pub data Landing { column: Int, row: Int, length: Int }

// `catching` and `crumbling` are indexes of sections.
pub data Forecast {
  catching: List<Int> = [],
  crumbling: List<Int> = [],
  landings: List<Landing> = [],
}

pub fn forecast_of(turn: Turn) -> Forecast {
  claim every index: Int { result.catching.has(index) == catches(turn, index) }
  claim every index: Int { result.crumbling.has(index) == crumbles(turn, index) }

  // Each piece that ends lower than it began is outlined where it ends, and nothing else is.
  claim every piece: Piece { is_shown(turn, result.landings, piece) }
  claim every landing in result.landings {
    any piece: Piece { falls(turn, piece) and outlines(turn, landing, piece) }
  }

  after = turn.after.sections
  var forecast = Forecast {}
  for index, before in turn.before {
    if before.is_wood() and after[index].is_ember() { forecast.catching.push(index) }
    if before.is_ember() and after[index].is_ash() { forecast.crumbling.push(index) }
  }

  all_pieces = pieces(after)
  for done, piece in all_pieces {
    invariant every i in 0..done { is_shown(turn, forecast.landings, all_pieces[i]) }

    first = after[piece.first]
    if first.row < turn.before[piece.first].row {
      forecast.landings.push(Landing {
        column: first.column,
        row: first.row,
        length: piece.length(),
      })
    }
  }

  forecast
}

spec fn has_section(turn: Turn, index: Int) -> Bool {
  0 <= index < turn.before.size and index < turn.after.sections.size
}

spec fn catches(turn: Turn, index: Int) -> Bool {
  has_section(turn, index)
    and turn.before[index].stage == :wood
    and turn.after.sections[index].stage is :blazing | :fading
}

spec fn crumbles(turn: Turn, index: Int) -> Bool {
  has_section(turn, index)
    and turn.before[index].stage is :blazing | :fading
    and turn.after.sections[index].stage == :ash
}

spec fn falls(turn: Turn, piece: Piece) -> Bool {
  has_section(turn, piece.first)
    and is_piece(turn.after.sections, piece)
    and turn.after.sections[piece.first].row < turn.before[piece.first].row
}

spec fn outlines(turn: Turn, landing: Landing, piece: Piece) -> Bool {
  has_section(turn, piece.first)
    and landing.column == turn.after.sections[piece.first].column
    and landing.row == turn.after.sections[piece.first].row
    and landing.length == piece.last - piece.first + 1
}

spec fn is_shown(turn: Turn, landings: [Landing], piece: Piece) -> Bool {
  if falls(turn, piece) {
    any landing in landings { outlines(turn, landing, piece) }
  }
}
