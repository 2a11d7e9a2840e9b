// Heaps that look the same play the same, however their logs are numbered and wherever their ash
// fell. That's what lets a search try just one of them. This file is all proof, and never runs.
import ./burning { burn, touches_air, touches_fire }
import ./gravity { are_settled, has_dropped, keeps_order, lies_on, nothing_floats, settle }
import ./heap { Heap, Poke, Side, Turn, is_aimed_at, is_covered }
import ./kettle { Kettle, has_rest, is_ruined }
import ./piece {
  Direction, Piece, are_whole, has_moved, has_room, is_joined, is_piece, is_unbroken, nothing_tears,
  piece_of,
}
import ./section { Section, are_apart }

pub spec fn are_alike(a: [Section], b: [Section]) -> Bool {
  opaque
  is_valid(a) and is_valid(b) and has_twins(a, b) and has_twins(b, a)
}

spec fn is_valid(sections: [Section]) -> Bool { are_apart(sections) and are_whole(sections) }

pub spec fn has_twins(a: [Section], b: [Section]) -> Bool {
  every i in 0..a.size { a[i].stage == :ash or has_twin(a, b, i) }
}

pub spec fn has_twin(a: [Section], b: [Section], i: Int) -> Bool {
  any j in 0..b.size { are_twins(a, b, i, j) }
}

// a[i] and b[j] fill the same square at the same stage, and both or neither are fixed to the next.
pub spec fn are_twins(a: [Section], b: [Section], i: Int, j: Int) -> Bool {
  share_square(a, b, i, j) and a[i].stage == b[j].stage and is_joined(a, i) == is_joined(b, j)
}

spec fn share_square(a: [Section], b: [Section], i: Int, j: Int) -> Bool {
  0 <= i < a.size
    and 0 <= j < b.size
    and a[i].stage != :ash
    and b[j].stage != :ash
    and a[i].column == b[j].column
    and a[i].row == b[j].row
}

pub proof fn alike_both_ways(a: [Section], b: [Section]) {
  require are_alike(a, b)
  claim are_alike(b, a)
}

pub proof fn alike_carries_over(a: [Section], b: [Section], c: [Section]) {
  require are_alike(a, b), are_alike(b, c)
  claim are_alike(a, c)
}

spec fn twin_of(a: [Section], b: [Section], i: Int) -> Int {
  opaque

  require are_alike(a, b), 0 <= i < a.size, a[i].stage != :ash
  claim are_twins(a, b, i, result)

  prove has_twin(a, b, i)

  b.find_where(section => section.fills(a[i].column, a[i].row)) else 0
}

// Twins lie in pieces that match section for section.
proof fn twins_along(a: [Section], b: [Section], i: Int, j: Int, k: Int) {
  require are_alike(a, b), are_twins(a, b, i, j), is_unbroken(a, i, k)
  decreases max(i - k, k - i)
  claim are_twins(a, b, k, j + k - i), is_unbroken(b, j, j + k - i)

  if k > i {
    twins_along(a, b, i, j, k - 1)
  } else {
    if k < i { twins_along(a, b, i, j, k + 1) }
  }
}

spec fn has_fallen(before: [Section], after: [Section]) -> Bool {
  has_dropped(before, after)
    and keeps_order(before, after)
    and is_valid(after)
    and are_settled(after)
}

// Whatever holds a section up has a twin, which its own twin can't have fallen past. So it doesn't
// matter which loose piece falls first.
proof fn twin_falls_no_further(
  a: [Section],
  b: [Section],
  low_a: [Section],
  low_b: [Section],
  i: Size,
  j: Size,
) {
  require are_alike(a, b), are_twins(a, b, i, j)
  require has_fallen(a, low_a), has_fallen(b, low_b)
  decreases low_a[i].row
  claim low_a[i].row <= low_b[j].row

  (x, y) = (low_a, low_b)
  if x[i].row > 0 {
    nothing_floats(low_a, i)
    prove every held in 0..x.size {
      if is_unbroken(x, i, held) and (any lower in x { lies_on(x[held], lower) }) {
        x[i].row <= y[j].row
      }
    } by {
      if x.find_where(lower => lies_on(x[held], lower)) is some(prop) {
        twins_along(a, b, i, j, held)
        nothing_tears(low_a, i, held)
        nothing_tears(low_b, j, j + held - i)
        prove are_apart(a)
        prove a[prop].row < a[held].row
        twin_falls_no_further(a, b, low_a, low_b, prop, twin_of(a, b, prop))
      }
    }
  }
}

proof fn fall_keeps_twins(a: [Section], b: [Section], low_a: [Section], low_b: [Section]) {
  require are_alike(a, b), has_fallen(a, low_a), has_fallen(b, low_b)
  claim has_twins(low_a, low_b)

  prove every i in 0..a.size {
    if a[i].stage != :ash { has_twin(low_a, low_b, i) }
  } by {
    j = twin_of(a, b, i)
    twin_falls_no_further(a, b, low_a, low_b, i, j)
    twin_falls_no_further(b, a, low_b, low_a, j, i)
  }
}

proof fn twins_burn_together(a: [Section], b: [Section], i: Int, j: Int) {
  require are_alike(a, b), are_twins(a, b, i, j)
  claim burn(a)[i].stage == burn(b)[j].stage

  prove touches_fire(a, a[i]) == touches_fire(b, b[j])
  prove touches_air(a, a[i]) == touches_air(b, b[j])
}

proof fn burn_keeps_twins(a: [Section], b: [Section]) {
  require are_alike(a, b)
  claim has_twins(burn(a), burn(b))

  prove every i in 0..a.size {
    if burn(a)[i].stage != :ash { has_twin(burn(a), burn(b), i) }
  } by {
    j = twin_of(a, b, i)
    twins_burn_together(a, b, i, j)
    if is_joined(a, i) {
      twins_along(a, b, i, j, i + 1)

      // The next sections burn together too, so both logs split here or neither does.
      twins_burn_together(a, b, i + 1, j + 1)
    }
  }
}

// The two pieces fill the same squares.
spec fn are_twin_pieces(a: [Section], b: [Section], p: Piece, q: Piece) -> Bool {
  p.last < a.size and q.last < b.size and every i in 0..a.size {
    every j in 0..b.size {
      if share_square(a, b, i, j) { p.has(i) == q.has(j) }
    }
  }
}

proof fn twins_share_pieces(
  a: [Section],
  b: [Section],
  p: Piece,
  q: Piece,
  i: Int,
  j: Int,
  k: Int,
  m: Int,
) {
  require are_alike(a, b), is_piece(a, p), is_piece(b, q)
  require are_twins(a, b, i, j), p.has(i), q.has(j)
  require share_square(a, b, k, m), p.has(k)
  claim q.has(m)

  twins_along(a, b, i, j, k)
}

proof fn twin_has_room(a: [Section], b: [Section], p: Piece, q: Piece, way: Direction) {
  require are_alike(a, b), are_twin_pieces(a, b, p, q), is_piece(b, q), has_room(a, p, way)
  claim has_room(b, q, way)
}

proof fn slide_keeps_twins(
  a: [Section],
  b: [Section],
  slid_a: [Section],
  slid_b: [Section],
  p: Piece,
  q: Piece,
  way: Direction,
) {
  require are_alike(a, b), are_twin_pieces(a, b, p, q)
  require has_moved(a, slid_a, p, way), has_moved(b, slid_b, q, way)
  claim has_twins(slid_a, slid_b)

  prove every i in 0..a.size {
    if a[i].stage != :ash { has_twin(slid_a, slid_b, i) }
  } by {
    prove are_twins(slid_a, slid_b, i, twin_of(a, b, i))
  }
}

proof fn twin_pieces(a: [Section], b: [Section], p: Piece, q: Piece, i: Int, j: Int) {
  require are_alike(a, b), is_piece(a, p), is_piece(b, q)
  require are_twins(a, b, i, j), p.has(i), q.has(j)
  claim are_twin_pieces(a, b, p, q), are_twin_pieces(b, a, q, p)

  prove every k in 0..a.size {
    every m in 0..b.size {
      if share_square(a, b, k, m) { p.has(k) == q.has(m) }
    }
  } by {
    if p.has(k) { twins_share_pieces(a, b, p, q, i, j, k, m) }
    if q.has(m) { twins_share_pieces(b, a, q, p, j, i, m, k) }
  }
}

proof fn settle_keeps_alike(
  a: [Section],
  b: [Section],
  low_a: List<Section>,
  low_b: List<Section>,
) {
  require are_alike(a, b), is_valid(a), is_valid(b), low_a == settle(a), low_b == settle(b)
  claim are_alike(low_a, low_b)

  alike_both_ways(a, b)
  fall_keeps_twins(a, b, low_a, low_b)
  fall_keeps_twins(b, a, low_b, low_a)  // Being alike takes twins both ways.
}

proof fn twin_turns_end_alike(a: Heap, b: Heap, on_a: Poke, on_b: Poke, x: Turn, y: Turn) {
  require are_alike(a.sections, b.sections), a.poked(on_a) == x, b.poked(on_b) == y
  require on_a.toward == on_b.toward
  require are_twin_pieces(a.sections, b.sections, x.piece, y.piece)
  claim are_alike(x.after.sections, y.after.sections)

  way = on_a.toward.direction
  prove are_alike(x.slid, y.slid) by {
    slide_keeps_twins(a.sections, b.sections, x.slid, y.slid, x.piece, y.piece, way)
    slide_keeps_twins(b.sections, a.sections, y.slid, x.slid, y.piece, x.piece, way)
  }

  settle_keeps_alike(x.slid, y.slid, x.landed, y.landed)
  prove are_alike(x.burnt, y.burnt) by {
    alike_both_ways(x.landed, y.landed)
    burn_keeps_twins(x.landed, y.landed)
    burn_keeps_twins(y.landed, x.landed)  // Being alike takes twins both ways.
  }

  settle_keeps_alike(x.burnt, y.burnt, x.after.sections, y.after.sections)
}

// If this poke is accepted, it leaves a heap like `after`.
pub spec fn leads_to(heap: Heap, poke: Poke, after: Heap) -> Bool {
  if heap.poked(poke) is some(turn) { are_alike(after.sections, turn.after.sections) }
}

// Whatever any poke does to one heap, one of the other's listed pokes does to that.
pub proof fn alike_heaps_play_alike(a: Heap, poke: Poke, turn: Turn, b: Heap, listed: [Poke]) {
  require are_alike(a.sections, b.sections), a.poked(poke) == turn
  require every piece: Piece {
    every side: Side { is_covered(b.sections, listed, piece, side) }
  }

  claim any other in listed { leads_to(b, other, turn.after) }

  twin = twin_of(a.sections, b.sections, turn.piece.first)
  if piece_of(b.sections, twin) is some(piece) {
    twin_pieces(a.sections, b.sections, turn.piece, piece, turn.piece.first, twin)
    twin_has_room(a.sections, b.sections, turn.piece, piece, poke.toward.direction)
    prove every other in listed {
      if is_aimed_at(b.sections, other, piece) and other.toward == poke.toward {
        leads_to(b, other, turn.after)
      }
    } by {
      if b.poked(other) is some(same) { twin_turns_end_alike(a, b, poke, other, turn, same) }
    }
  }
}

pub proof fn alike_heaps_rest_alike(a: [Section], b: [Section], kettle: Kettle) {
  require are_alike(a, b), has_rest(a, kettle)
  claim has_rest(b, kettle)
}

pub proof fn alike_heaps_are_ruined_alike(a: [Section], b: [Section]) {
  require are_alike(a, b), is_ruined(b)
  claim is_ruined(a)
}
