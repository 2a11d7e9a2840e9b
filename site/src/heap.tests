import ./sketch { drawn, sketched }

pub fn heap_of(sketch: Str) -> Heap { Heap.of(sketched(sketch)) else panic("not a heap") }

fn after(sketch: Str, column: Int, row: Int, toward: Side) -> Text? {
  drawn((try heap_of(sketch).poked(Poke { column, row, toward })).after.sections)
}

test "a poke slides one log, and those on top of it stay behind" {
  expect after(".== ===", 2, 0, :right) == ".== .==="
}

test "a poke is refused by the edge of the hearth, by another log and by thin air" {
  expect after("==", 0, 0, :left) is none
  expect after(".......==", 8, 0, :right) is none
  expect after("..== ==", 0, 0, :right) is none
  expect after("==", 2, 0, :right) is none
}

test "a log lands before the fire takes its step" {
  expect after(".== == =..*", 1, 2, :right) == "===* =..*"
}

test "a log drops in the same poke that burns away its prop" {
  expect after(".==== .++", 1, 1, :right) == "..*==="
}

test "logs that overlap or bend make no heap" {
  section = Section { log: 1, column: 0, row: 0, stage: :wood }
  expect Heap.of([section, Section { ..section, log: 2 }]) is none
  expect Heap.of([section, Section { ..section, row: 1 }]) is none
}

test "the pokes that are listed are those that have room" {
  expect heap_of(".== ==.....==").pokes() == [
    Poke { column: 0, row: 0, toward: :right },
    Poke { column: 7, row: 0, toward: :left },
    Poke { column: 1, row: 1, toward: :left },
    Poke { column: 1, row: 1, toward: :right },
  ]
}

test "two halves of a log stay apart when they're pushed together again" {
  var heap = heap_of("==++==")
  for column in [0, 1, 2] {
    heap = heap.poked(Poke { column, row: 0, toward: :right })?.after else panic("refused")
  }

  expect drawn(heap.sections) == "...++++"
  expect pieces(heap.sections).map(piece => piece.length()) == [2, 2]
}
