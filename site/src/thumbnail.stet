// A fire's first heap and its kettle, small enough for the list.
import ./heap { Heap }
import ./kettle { Kettle, top_of }
import ./piece { Piece, pieces }
import ./section { Section, columns, rows }

// Lengths are in squares. The kettle's bowl hangs in the headroom, above the top row.
const headroom = 1.5
const thickness = 0.85
const rim = 0.22

// Each end of a log stops this far short, which leaves a break between two that meet.
const end_gap = 0.2

pub view Thumbnail(heap: Heap, kettle: Kettle) {
  <svg
    class="thumbnail"
    viewBox="0 {-headroom} {columns} {F64(rows) + headroom}"
    aria-hidden="true"
  >
    <path class="kettle" d={kettle_path(heap, kettle)}/>
    for log in pieces(heap.sections) key log.first {
      whole = place_of(heap.sections, log, log)
      <rect class="log" x={whole.x} y={whole.y} width={whole.width} height={thickness} rx="0.2"/>
      for index in log.first..=log.last {
        section = heap.sections[index]
        if not section.is_ember() { continue }
        ember = place_of(heap.sections, log, Piece { first: index, last: index })
        <rect
          class="ember-{section.stage.name}"
          x={ember.x + rim / 2.0}
          y={ember.y + rim / 2.0}
          width={ember.width - rim}
          height={thickness - rim}
          stroke-width={rim}
          rx="0.05"
        />
      }
    }
  </svg>
}

data Place { x: F64, y: F64, width: F64 }

fn place_of(sections: [Section], log: Piece, part: Piece) -> Place {
  first = sections[part.first]
  left_gap = if part.first == log.first { end_gap } else { 0.0 }
  right_gap = if part.last == log.last { end_gap } else { 0.0 }
  Place {
    x: F64(first.column) + left_gap,
    y: F64(rows - 1 - first.row),
    width: F64(part.length()) - left_gap - right_gap,
  }
}

// A bowl, and a leg down to whatever each foot would meet.
fn kettle_path(heap: Heap, kettle: Kettle) -> Text {
  (left, right) = (F64(kettle.left) + 0.5, F64(kettle.right) + 0.5)
  legs = [kettle.left, kettle.right].map(column => {
    landing = top_of(heap.sections, column).map(top => rows - 1 - top.row) else rows
    "M{F64(column) + 0.5} -1.2V{landing}"
  })

  "M{left} -1.2H{right}C{right} 0 {left} 0 {left} -1.2Z{legs.join("")}"
}
