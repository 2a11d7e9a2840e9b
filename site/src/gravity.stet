// Unsupported pieces fall whole until they land.
import ./piece {
  Piece, are_whole, can_move, has_room, is_joined, is_piece, is_unbroken, move, piece_of,
}
import ./section { Section, are_apart }

// No piece has room to fall, since some section of it lies on the ground or on another piece.
pub spec fn are_settled(sections: [Section]) -> Bool {
  every piece: Piece { not is_loose(sections, piece) }
}

pub spec fn is_loose(sections: [Section], piece: Piece) -> Bool {
  is_piece(sections, piece) and has_room(sections, piece, :down)
}

// Sections have only gone straight down.
pub spec fn has_dropped(before: [Section], after: [Section]) -> Bool {
  after.size == before.size and every i, section in before {
    after[i].log == section.log
      and after[i].stage == section.stage
      and after[i].column == section.column
      and after[i].row <= section.row
  }
}

// No section has passed through one that was under it.
pub spec fn keeps_order(before: [Section], after: [Section]) -> Bool {
  every i, upper in before {
    every j, lower in before {
      if upper.stage != :ash
          and lower.stage != :ash
          and upper.column == lower.column
          and upper.row > lower.row {
        after[i].row > after[j].row
      }
    }
  }
}

fn find_loose_piece(sections: [Section]) -> Piece? {
  proved require are_whole(sections)
  claim if result is some(piece) { is_loose(sections, piece) }
  claim (result is none) == are_settled(sections)

  for index, section in sections {
    invariant every passed: Piece { passed.first >= index or not is_loose(sections, passed) }

    if section.row == 0 or is_joined(sections, index - 1) { continue }
    piece = piece_of(sections, index) else continue
    if can_move(sections, piece, :down) { return piece }
  }

  none
}

pub fn settle(sections: [Section]) -> List<Section> {
  proved require are_apart(sections) and are_whole(sections)
  claim are_apart(result) and are_whole(result) and are_settled(result)
  claim has_dropped(sections, result) and keeps_order(sections, result)
  claim if are_settled(sections) { result == sections }
  claim terminates

  var falling: List<Section> = sections
  while find_loose_piece(falling) is some(piece) {
    decreases falling.sum(section => section.row)

    move(edit falling, piece, :down)
  }

  falling
}

// Nothing hangs in the air. It can't lie on ash, or cling to another log or across a burnt gap.
pub proof fn nothing_floats(sections: [Section], index: Size) {
  require are_settled(sections) and are_whole(sections) and index < sections.size
  require sections[index].stage != :ash and sections[index].row > 0
  claim any held, upper in sections {
    is_unbroken(sections, index, held) and any lower in sections { lies_on(upper, lower) }
  }

  if piece_of(sections, index) is some(piece) { prove not has_room(sections, piece, :down) }
}

pub spec fn lies_on(upper: Section, lower: Section) -> Bool {
  lower.stage != :ash and lower.column == upper.column and lower.row == upper.row - 1
}
