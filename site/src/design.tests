import ./night { night_fires }
import ./piece { pieces }
import ./sketch { drawn }

// "c5-g5" is a log's span, and "d2" a single section's.
pub fn span_of(squares: Str) -> Span {
  Span { row: squares[1] - '1', left: squares[0] - 'a', right: squares[squares.size - 2] - 'a' }
}

// Lays each span in turn. "e1*" makes that section blazing instead, and "e1+" fading.
pub fn built(steps: Str) -> Design {
  var design = Design.empty()
  for step in steps.words() {
    square = span_of(step[..2])
    match step[step.size - 1] {
      '*' => design.set_stage(square.left, square.row, :blazing)
      '+' => design.set_stage(square.left, square.row, :fading)
      else => _ = design.lay(span_of(step)) catch _ { panic("a square is taken") }
    }
  }

  design
}

pub const supper = "e1-g1 c5-g5 b5-c5 e5-h5 e1*"
pub const second_supper = "e1-g1 c5-g5 b5-c5 e5-f5 g5-h5 e1*"

fn lengths(design: Design) -> List<Int> { pieces(design.heap.sections).map(log => log.length()) }

test "logs drop as they're laid, and as they lose their prop, and nothing burns" {
  var design = built(supper)
  expect drawn(design.heap.sections) == ".==.==== ..===== ....*=="
  expect design.lay(span_of("a2-c2")) fails Taken { column: 2, row: 1 }
  expect design == built(supper)
  expect design.remove(5, 0) is not none and drawn(design.heap.sections) == ".==.==== ..====="
  expect design.remove(0, 0) is none
}

test "logs that lie end to end stay separate, even when one laid between them is removed" {
  var design = built("a1-b1 h1 c1-e1 c1+")
  expect drawn(design.heap.sections) == "==+==..=" and lengths(design) == [2, 1, 3]
  _ = design.remove(7, 0)
  expect lengths(design) == [2, 3]
}

test "one foot takes the other along only if it has to, and clearing leaves them" {
  var design = built(supper)
  design.move_left_foot(1)
  expect design.kettle == Kettle { left: 1, right: 5 }
  design.move_left_foot(0)
  expect design.kettle == Kettle { left: 0, right: 4 }
  design.move_left_foot(6)
  expect design.kettle == Kettle { left: 6, right: 8 }
  design.move_right_foot(2)
  design.clear()
  expect design.kettle == Kettle { left: 0, right: 2 } and design.heap.sections.is_empty()
}

test "each of the night's fires could have been built" {
  expect night_fires.all(fire => Design.of(fire.start, fire.kettle) is not none)
}

test "a fire with ash, or with feet five apart, couldn't" {
  heap = built(supper).heap
  ash = Section { log: 9, column: 0, row: 0, stage: :ash }
  expect Design.of(heap, Kettle { left: 0, right: 5 }) is none
  expect Design.of(dropped(heap.sections + [ash]), Kettle { left: 0, right: 4 }) is none
}
