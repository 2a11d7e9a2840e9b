// The heap in words, for those who can't see the canvas.
import ./heap { Heap }
import ./kettle { Kettle }
import ./piece { Piece, pieces }
import ./section { square_name }

pub fn describe_scene(heap: Heap, kettle: Kettle) -> Text {
  logs = pieces(heap.sections).map(piece => describe_piece(heap, piece)).join(" ")
  "The kettle's feet are over columns {kettle.left + 1} and {kettle.right + 1}. {logs}"
}

pub fn describe_piece(heap: Heap, piece: Piece) -> Text {
  sections = heap.sections[piece.first..piece.last + 1]
  stages = sections.map(section => "{section.stage.name}").join(", ")
  "Row {sections[0].row + 1}, from column {sections[0].column + 1}: {stages}."
}

pub fn describe_square(heap: Heap, column: Int, row: Int) -> Text {
  found = heap.sections.first_where(section => section.fills(column, row))
  "{square_name(column, row)}: {found?.stage.name else "empty"}."
}
