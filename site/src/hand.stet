// Turns presses, drags and keys into pokes. A piece can be dragged, or it can be chosen and then
// sent on its way by the arrow that appears in the square at either end.
import ./heap { Heap, Side }
import ./piece { Piece, piece_of, pieces }

// A drag counts once it has gone this much of a section.
const least_drag = 0.35

// A piece that's blocked still gives a little, to show that it's held.
const blocked_give = 0.06

// A place in the hearth, in columns and rows.
pub data Spot { column: F64, row: F64 }

pub fn Spot.square(self) -> (Int, Int) {
  (@column.floor().to_int_clamped(), @row.floor().to_int_clamped())
}

type Grip = free | dragging(from: F64) | pressing(arrow: Side)

// `chosen` is the index of any section of the chosen piece.
pub type Hand { chosen: Int? = none, spot: Spot? = none, grip: Grip = :free }

pub fn Hand.new() -> Hand { Hand {} }

pub fn Hand.piece(self, heap: Heap) -> Piece? { piece_of(heap.sections, try @chosen) }

pub fn Hand.move_to(edit self, heap: Heap, spot: Spot) {
  @spot = spot
  if @grip == :free and @piece_under(heap) is some(piece) { @chosen = piece.first }
}

pub fn Hand.press(edit self, heap: Heap, spot: Spot) {
  @grip = :free
  @move_to(heap, spot)
  if @piece_under(heap) is not none {
    @grip = :dragging(spot.column)
  } else if @arrow_under(heap) is some(side) {
    @grip = :pressing(side)
  }
}

// A press on a section that's drawn away from its place. One that's crumbling can't be held.
pub fn Hand.take_hold(edit self, heap: Heap, spot: Spot, index: Int) {
  if heap.sections[index].is_ash() { return @let_go() }
  self = Hand { chosen: index, spot, grip: :dragging(spot.column) }
}

// Returns the way to poke the chosen piece, if the gesture asked for that.
pub fn Hand.release(edit self, heap: Heap) -> Side? {
  side = if @grip == :free { none } else { @aim(heap) }
  @let_go()
  side
}

pub fn Hand.let_go(edit self) {
  @grip = :free
  @spot = none
}

// The way that the chosen piece is about to be poked.
pub fn Hand.aim(self, heap: Heap) -> Side? {
  match @grip {
    :free => @arrow_under(heap)
    :pressing(side) => if @arrow_under(heap) == side { side } else { none }
    :dragging(_) => if @dragged().abs() >= least_drag { side_of(@dragged()) } else { none }
  }
}

// How far from its place the chosen piece is being held.
pub fn Hand.pull(self, heap: Heap) -> F64 {
  piece = @piece(heap) else return 0.0
  reach = if heap.can_slide(piece, side_of(@dragged())) { 1.0 } else { blocked_give }
  @dragged().clamp(-reach, reach)
}

pub type Cursor = plain | over_log | over_arrow | holding

pub fn Hand.cursor(self, heap: Heap) -> Cursor {
  if @grip is :dragging(_) { return :holding }
  if @piece_under(heap) is not none { return :over_log }
  if @arrow_under(heap) is none { :plain } else { :over_arrow }
}

// Steps through the pieces in reading order, forward for 1 and backward for -1.
pub fn Hand.choose_next(edit self, heap: Heap, step: Int) {
  in_order = pieces(heap.sections).sorted_by(piece => {
    section = heap.sections[piece.first]
    (-section.row, section.column)
  })

  if in_order.is_empty() { return }
  from = in_order.find_where(piece => @piece(heap) == piece) else (if step > 0 { -1 } else { 0 })
  @choose(in_order[(from + step).floor_mod(in_order.size)])
}

pub fn Hand.choose(edit self, piece: Piece) { self = Hand { chosen: piece.first } }

// Aims the chosen piece from the keyboard, just as pointing at that arrow would.
pub fn Hand.point_at_arrow(edit self, heap: Heap, side: Side) {
  (column, row) = arrow_square(heap, @piece(heap) else return, side)
  self = Hand { chosen: @chosen, spot: Spot { column: F64(column), row: F64(row) } }
}

// After a poke, the hand stays with whatever is left of the piece.
pub fn Hand.follow(edit self, heap: Heap, poked: Piece) {
  self = Hand { chosen: pieces(heap.sections).first_where(piece => poked.has(piece.first))?.first }
}

fn Hand.dragged(self) -> F64 {
  if @grip is :dragging(from) and @spot is some(spot) { spot.column - from } else { 0.0 }
}

fn side_of(distance: F64) -> Side {
  if distance < 0.0 { :left } else { :right }
}

fn Hand.piece_under(self, heap: Heap) -> Piece? {
  (column, row) = (try @spot).square()
  heap.piece_at(column, row)
}

fn Hand.arrow_under(self, heap: Heap) -> Side? {
  (piece, spot) = (try @piece(heap), try @spot)
  Side.all.first_where(
    side => spot.square() == arrow_square(heap, piece, side) and heap.can_slide(piece, side)
  )
}

fn arrow_square(heap: Heap, piece: Piece, side: Side) -> (Int, Int) {
  end = heap.sections[if side == :left { piece.first } else { piece.last }]
  (end.column + side.direction.across, end.row)
}
