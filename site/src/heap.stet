// The heap of logs, and the one thing that a player can do to it.
import ./burning { burn, fuel }
import ./gravity { are_settled, settle }
import ./piece {
  Direction, Piece, are_whole, can_move, has_moved, has_room, is_joined, is_piece, move, piece_of,
  pieces,
}
import ./section { Section, are_apart }

pub table Side | direction: Direction {
  left         | :left
  right        | :right
}

claim every side: Side {
  side.direction.up == 0 and side.direction.across == if side == :left { -1 } else { 1 }
}

// A push on whichever piece fills a square.
pub data Poke { column: Int, row: Int, toward: Side }

pub type Heap { pub readonly sections: List<Section> }
  claim are_apart(@sections)
  claim are_whole(@sections)
  claim are_settled(@sections)

// Drops the logs into the hearth. Returns none if they overlap, or if one isn't straight.
pub fn Heap.of(sections: [Section]) -> Heap? {
  claim (result is not none) == (are_apart(sections) and are_whole(sections))
  claim if result is some(heap) { heap.sections == settle(sections) }

  for index, section in sections {
    if section.is_ash() { continue }
    if is_joined(sections, index)
        and not sections[index + 1].fills(section.column + 1, section.row) {
      return none
    }

    for other in 0..index {
      if sections[other].fills(section.column, section.row) { return none }
    }
  }

  Heap { sections: settle(sections) }
}

pub fn Heap.piece_at(self, column: Int, row: Int) -> Piece? {
  claim (result is none) == every section in @sections { not section.fills(column, row) }
  claim if result is some(piece) {
    is_piece(@sections, piece)
      and any i in piece.first..=piece.last { @sections[i].fills(column, row) }
  }

  piece_of(@sections, try @sections.find_where(section => section.fills(column, row)))
}

pub fn Heap.poke_for(self, piece: Piece, toward: Side) -> Poke {
  claim result.toward == toward
  claim if is_piece(@sections, piece) { is_aimed_at(@sections, result, piece) }

  Poke { column: @sections[piece.first].column, row: @sections[piece.first].row, toward }
}

// The poke is on the piece's leftmost square.
pub spec fn is_aimed_at(sections: [Section], poke: Poke, piece: Piece) -> Bool {
  is_piece(sections, piece)
    and sections[piece.first].column == poke.column
    and sections[piece.first].row == poke.row
}

pub fn Heap.can_slide(self, piece: Piece, toward: Side) -> Bool {
  can_move(@sections, piece, toward.direction)
}

// One poke for each way that each piece can slide.
pub fn Heap.pokes(self) -> List<Poke> {
  claim every poke in result {
    @piece_at(poke.column, poke.row) is some(piece)
      and has_room(@sections, piece, poke.toward.direction)
  }

  claim every piece: Piece {
    every side: Side { is_covered(@sections, result, piece, side) }
  }

  var found = List<Poke>()
  all_pieces = pieces(@sections)
  for done, piece in all_pieces {
    invariant every i in 0..done {
      every way: Side { is_covered(@sections, found, all_pieces[i], way) }
    }

    for tried, side in Side.all {
      invariant every i in 0..tried { is_covered(@sections, found, piece, Side.all[i]) }

      if @can_slide(piece, side) { found.push(@poke_for(piece, side)) }
    }
  }

  found
}

// If this piece can slide that way, one of the pokes does it.
pub spec fn is_covered(sections: [Section], pokes: [Poke], piece: Piece, side: Side) -> Bool {
  if is_piece(sections, piece) and has_room(sections, piece, side.direction) {
    any poke in pokes { is_aimed_at(sections, poke, piece) and poke.toward == side }
  }
}

// All that follows from one poke, a phase at a time. A section has the same index in every list.
pub data Turn {
  piece: Piece,
  toward: Side,
  before: List<Section>,
  slid: List<Section>,
  landed: List<Section>,
  burnt: List<Section>,
  after: Heap,
}

// Returns none if there's no piece there, or if it has no room to slide.
pub fn Heap.poked(self, poke: Poke) -> Turn? {
  claim (result is not none)
    == (@piece_at(poke.column, poke.row) is some(found)
      and has_room(@sections, found, poke.toward.direction))

  // One piece slides one square, the heap drops, the fire takes one step, and the heap drops again.
  claim if result is some(turn) {
    turn.before == @sections
      and turn.toward == poke.toward
      and @piece_at(poke.column, poke.row) == turn.piece
      and has_moved(@sections, turn.slid, turn.piece, poke.toward.direction)
      and are_apart(turn.slid)
      and are_whole(turn.slid)
      and turn.landed == settle(turn.slid)
      and turn.burnt == burn(turn.landed)
      and are_apart(turn.burnt)
      and are_whole(turn.burnt)
      and turn.after.sections == settle(turn.burnt)
  }

  claim if result is some(turn) { has_worn_down(@sections, turn.after.sections) }
  claim terminates

  piece = try @piece_at(poke.column, poke.row)
  if not @can_slide(piece, poke.toward) { return none }
  var slid = @sections
  move(edit slid, piece, poke.toward.direction)
  landed = settle(slid)
  burnt = burn(landed)
  after = Heap { sections: settle(burnt) }
  Turn { piece, toward: poke.toward, before: @sections, slid, landed, burnt, after }
}

// The heap after these pokes, or none if one of them is refused.
pub spec fn played(start: Heap, route: [Poke]) -> Heap? {
  last = route.last() else return start
  (try played(start, route[..route.size - 1])).poked(last)?.after
}

// No section is lost or made, none rises or gets fuel back, and ash is still ash.
pub spec fn has_worn_down(before: [Section], after: [Section]) -> Bool {
  after.size == before.size and every i, section in before {
    after[i].log == section.log
      and after[i].row <= section.row
      and fuel(after[i].stage) <= fuel(section.stage)
      and (section.stage != :ash or after[i].stage == :ash)
  }
}
