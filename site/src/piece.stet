// A piece is a log, or a part of one that the fire has cut free. It moves only as a whole.
import ./section { Section, are_apart, columns }

// The sections of a piece are next to each other in the heap's list, from left to right.
pub data Piece { first: Size, last: Size } where first <= last

pub fn Piece.has(self, index: Int) -> Bool { @first <= index <= @last }
pub fn Piece.length(self) -> Int { @last - @first + 1 }

// These two sections are of one log, which hasn't burnt through at either of them or in between.
// This says where a log splits, so it mustn't call the code that decides that.
pub spec fn is_unbroken(sections: [Section], a: Int, b: Int) -> Bool {
  0 <= a < sections.size and 0 <= b < sections.size and every i in min(a, b)..=max(a, b) {
    sections[i].log == sections[a].log and sections[i].stage != :ash
  }
}

// Whether the section at `index` is still fixed to the next one.
pub fn is_joined(sections: [Section], index: Int) -> Bool {
  claim result == is_unbroken(sections, index, index + 1)

  0 <= index < sections.size - 1
    and sections[index].log == sections[index + 1].log
    and not sections[index].is_ash()
    and not sections[index + 1].is_ash()
}

// No piece is bent or torn.
pub spec fn are_whole(sections: [Section]) -> Bool {
  every i in 0..sections.size {
    if is_joined(sections, i) {
      sections[i + 1].row == sections[i].row and sections[i + 1].column == sections[i].column + 1
    }
  }
}

pub spec fn is_piece(sections: [Section], piece: Piece) -> Bool {
  piece.last < sections.size
    and (every i in piece.first..=piece.last { sections[i].stage != :ash })
    and (every i in piece.first..piece.last { is_joined(sections, i) })
    and not is_joined(sections, piece.first - 1)
    and not is_joined(sections, piece.last)
}

// Ash belongs to no piece.
pub fn piece_of(sections: [Section], index: Int) -> Piece? {
  claim (result is not none) == (0 <= index < sections.size and sections[index].stage != :ash)
  claim if result is some(piece) { is_piece(sections, piece) and piece.has(index) }

  // A piece reaches as far as its log is unbroken, and no further.
  claim if result is some(piece) {
    every other in 0..sections.size {
      (piece.first <= other <= piece.last) == is_unbroken(sections, index, other)
    }
  }

  if (try sections.get(index)).is_ash() { return none }
  var first = index, last = index
  while is_joined(sections, first - 1) { first -= 1 }
  while is_joined(sections, last) { last += 1 }
  Piece { first, last }
}

pub fn pieces(sections: [Section]) -> List<Piece> {
  // Every piece is listed, once and in order, and nothing else is.
  claim every piece in result { is_piece(sections, piece) }
  claim every piece: Piece {
    if is_piece(sections, piece) { result.has(piece) }
  }

  claim every later in 0..result.size {
    every earlier in 0..later { result[earlier].first < result[later].first }
  }

  var found = List<Piece>()
  for index in 0..sections.size {
    invariant every passed: Piece {
      if is_piece(sections, passed) and passed.first < index { found.has(passed) }
    }

    if not is_joined(sections, index - 1) and piece_of(sections, index) is some(piece) {
      found.push(piece)
    }
  }

  found
}

// Nothing ever moves up.
pub table Direction | across: Int | up: Int {
  left              | -1          | 0
  right             | 1           | 0
  down              | 0           | -1
}

// Whether each square that the piece would move into is inside the hearth, and free of other
// pieces.
pub fn can_move(sections: [Section], piece: Piece, direction: Direction) -> Bool {
  require piece.last < sections.size
  claim result == has_room(sections, piece, direction)

  for index in piece.first..piece.last + 1 {
    (column, row) = (sections[index].column + direction.across, sections[index].row + direction.up)
    if not (0 <= column < columns) or row < 0 { return false }
    for other in 0..sections.size {
      if sections[other].fills(column, row) and not piece.has(other) { return false }
    }
  }

  true
}

pub spec fn has_room(sections: [Section], piece: Piece, direction: Direction) -> Bool {
  every i in piece.first..=piece.last { is_way_clear(sections, piece, sections[i], direction) }
}

spec fn is_way_clear(
  sections: [Section],
  piece: Piece,
  section: Section,
  direction: Direction,
) -> Bool {
  (column, row) = (section.column + direction.across, section.row + direction.up)
  0 <= column < columns and row >= 0 and every j, other in sections {
    piece.has(j) or other.stage == :ash or other.column != column or other.row != row
  }
}

// The piece has gone one square, and nothing else has changed.
pub spec fn has_moved(
  before: [Section],
  after: [Section],
  piece: Piece,
  direction: Direction,
) -> Bool {
  after.size == before.size and every i, section in before {
    after[i].log == section.log
      and after[i].stage == section.stage
      and after[i].column == section.column + (if piece.has(i) { direction.across } else { 0 })
      and after[i].row == section.row + (if piece.has(i) { direction.up } else { 0 })
  }
}

pub fn move(edit sections: List<Section>, piece: Piece, direction: Direction) {
  proved require is_piece(sections, piece) and has_room(sections, piece, direction)
  proved require are_apart(sections) and are_whole(sections)
  claim has_moved(old sections, sections, piece, direction)
  claim are_apart(sections) and are_whole(sections)

  for index in piece.first..piece.last + 1 {
    sections[index].column += direction.across
    sections[index].row += direction.up
  }
}

// Only the fire breaks a log: what's unbroken is always in one straight line.
pub proof fn nothing_tears(sections: [Section], a: Int, b: Int) {
  require are_whole(sections) and is_unbroken(sections, a, b)
  claim sections[b].row == sections[a].row
  claim sections[b].column - sections[a].column == b - a
}
