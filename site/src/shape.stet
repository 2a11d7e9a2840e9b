// A heap as one mark for each square, by which a search knows the heaps that it has met.
import ./alike { are_alike, has_twins }
import ./heap { Heap }
import ./piece { is_joined }
import ./section { Section, columns, rows }

// Two heaps play alike if they have the same shape, wherever their ash fell.
pub fn shape_of(heap: Heap) -> Text {
  claim is_shape_of(result, heap.sections)

  var squares = List.filled(columns * rows, u8('.'))
  for index, section in heap.sections {
    invariant is_marked(squares, heap.sections, index)

    if section.is_ash() { continue }
    marks = if is_joined(heap.sections, index) { "wbf" } else { "WBF" }
    squares[section.row * columns + section.column] = marks[Int(section.stage)]
  }

  squares.utf8_lossy()
}

pub spec fn is_shape_of(shape: [u8], sections: [Section]) -> Bool {
  opaque
  is_marked(shape, sections, sections.size)
}

// Each of the first `count` sections has its mark in its square, and the other squares are blank.
spec fn is_marked(shape: [u8], sections: [Section], count: Int) -> Bool {
  shape.size == columns * rows
    and count <= sections.size
    and (every i in 0..count {
      sections[i].stage == :ash
        or shape[square_of(sections[i])] == mark_of(sections[i], is_joined(sections, i))
    })
    and every square, mark in shape {
      mark == '.' or any i in 0..count {
        sections[i].stage != :ash and square_of(sections[i]) == square
      }
    }
}

spec fn square_of(section: Section) -> Int { section.row * columns + section.column }

spec fn mark_of(section: Section, is_fixed: Bool) -> u8 {
  match section.stage {
    :wood => if is_fixed { 'w' } else { 'W' }
    :blazing => if is_fixed { 'b' } else { 'B' }
    :fading => if is_fixed { 'f' } else { 'F' }
    :ash => '.'
  }
}

// A shape leaves out nothing that matters.
pub proof fn same_shape_is_alike(shape: [u8], a: Heap, b: Heap) {
  require is_shape_of(shape, a.sections), is_shape_of(shape, b.sections)
  claim are_alike(a.sections, b.sections)

  same_shape_has_twins(shape, a.sections, b.sections)
  same_shape_has_twins(shape, b.sections, a.sections)  // Being alike takes twins both ways.
}

proof fn same_shape_has_twins(shape: [u8], a: [Section], b: [Section]) {
  require is_shape_of(shape, a), is_shape_of(shape, b)
  claim has_twins(a, b)
}
