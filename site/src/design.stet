// A fire as its builder has laid it, and the changes that can be made to one.
import ./gravity { is_loose, settle }
import ./heap { Heap }
import ./kettle { Kettle }
import ./piece { Piece, are_whole }
import ./section { Column, Row, Section, Stage, are_apart, columns, is_filled }

pub const narrowest = 2
pub const widest = 4

pub type Design { pub readonly heap: Heap, pub readonly kettle: Kettle }
  claim 2 <= @kettle.right - @kettle.left <= 4
  claim are_freshly_laid(@heap.sections)

// There's no ash, and the logs are numbered in order, so taking one away can't join two others.
spec fn are_freshly_laid(sections: [Section]) -> Bool {
  every later, section in sections {
    section.stage != :ash and every earlier in 0..later { sections[earlier].log <= section.log }
  }
}

pub fn Design.empty() -> Design {
  claim result.heap.sections.is_empty() and result.kettle == Kettle { left: 3, right: 5 }

  Design { heap: dropped([]), kettle: Kettle { left: 3, right: 5 } }
}

// Returns none for a fire that nobody could have built.
pub fn Design.of(heap: Heap, kettle: Kettle) -> Design? {
  claim (result is not none)
    == (kettle.right - kettle.left <= 4 and are_freshly_laid(heap.sections))
  claim if result is some(design) { design.heap == heap and design.kettle == kettle }

  if kettle.right - kettle.left > widest { return none }
  for index, section in heap.sections {
    if section.is_ash() or (index > 0 and heap.sections[index - 1].log > section.log) {
      return none
    }
  }

  Design { heap, kettle }
}

fn dropped(sections: [Section]) -> Heap {
  proved require are_apart(sections) and are_whole(sections)
  claim result.sections == settle(sections)

  Heap.of(sections) else panic("a draft's logs overlap")
}

// The squares of one row, from `left` to `right`.
pub data Span { row: Row, left: Column, right: Column } where left <= right

pub data Taken { column: Column, row: Row }

// Returns the sections as they were before the heap dropped.
pub fn Design.lay(edit self, span: Span) -> List<Section> {
  spec before = old @heap.sections
  claim fails == any column in span.left..=span.right { is_filled(before, column, span.row) }
  claim if fails {
    identical(self, old self)
  } else {
    has_laid(before, result, span) and @heap.sections == settle(result) and @kettle == old @kettle
  }

  var laid = @heap.sections
  log = (laid.last()?.log else 0) + 1
  for column in span.left..=span.right {
    if is_filled(@heap.sections, column, span.row) { fail Taken { column, row: span.row } }
    laid.push(Section { log, column, row: span.row, stage: :wood })
  }

  @heap = dropped(laid)
  laid
}

// The span has one new log of wood, which is fixed to no other, and the rest is as it was.
spec fn has_laid(before: [Section], after: [Section], span: Span) -> Bool {
  after.size == before.size + span.right - span.left + 1
    and (every i, section in before {
      after[i] == section and section.log != after[before.size].log
    })
    and every i in before.size..after.size {
      after[i].log == after[before.size].log
        and after[i].stage == :wood
        and after[i].row == span.row
        and after[i].column == span.left + i - before.size
    }
}

// Takes away the log that fills a square, and returns the rest as they were before they dropped.
pub fn Design.remove(edit self, column: Int, row: Int) -> List<Section>? {
  spec before = old @heap.sections
  claim if (old @heap).piece_at(column, row) is some(log) {
    result is some(rest)
      and rest == before[..log.first] + before[log.last + 1..]
      and @heap.sections == settle(rest)
      and @kettle == old @kettle
  } else {
    result is none and identical(self, old self)
  }

  log = try @heap.piece_at(column, row)
  var rest = @heap.sections
  rest.remove_range(log.first, log.last + 1)
  @heap = dropped(rest)
  rest
}

pub fn Design.set_stage(edit self, column: Int, row: Int, stage: Stage) {
  require stage != :ash
  spec before = old @heap.sections
  claim @kettle == old @kettle and @heap.sections.size == before.size
  claim every i, section in before {
    @heap.sections[i]
      == if section.fills(column, row) { Section { ..section, stage } } else { section }
  }

  after = @heap.sections.map(section => if section.fills(column, row) {
    Section { ..section, stage }
  } else {
    section
  })

  // A section holds up just as much at any stage, so nothing drops.
  prove every piece: Piece { not is_loose(after, piece) } by { prove not is_loose(before, piece) }

  @heap = dropped(after)
}

pub fn Design.clear(edit self) {
  claim @heap.sections.is_empty() and @kettle == old @kettle

  @heap = dropped([])
}

// The other foot comes along if it has to, and no further.
pub fn Design.move_left_foot(edit self, left: Column) {
  require left + narrowest < columns
  claim @heap == old @heap and @kettle.left == left
  claim if 2 <= old @kettle.right - left <= 4 { @kettle.right == old @kettle.right }

  @kettle = Kettle { left, right: @kettle.right.clamp(left + narrowest, left + widest) }
}

pub fn Design.move_right_foot(edit self, right: Column) {
  require right >= narrowest
  claim @heap == old @heap and @kettle.right == right
  claim if 2 <= right - old @kettle.left <= 4 { @kettle.left == old @kettle.left }

  @kettle = Kettle { left: @kettle.left.clamp(right - widest, right - narrowest), right }
}
