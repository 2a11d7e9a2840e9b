// What's drawn over the fire to help the player.
import browser
import ../heap { Heap, Side }
import ../kettle { Kettle, top_of }
import ../piece { Piece }
import ./camera { row_height, top_of_row }
import ./paint { Pen, fill_oval, set_stroke, stroke_line }
import ./pose { Pose }

const cream = "#fff3dc"
const soot = "rgb(21 16 14 / 0.75)"

// Shows where one of the kettle's feet would come down.
pub data PlumbLine { x: F64, landing: F64, is_sound: Bool }

pub fn plumb_lines(heap: Heap, kettle: Kettle) -> List<PlumbLine> {
  fit = kettle.fit(heap)
  [kettle.left, kettle.right].map(column => PlumbLine {
    x: F64(column) + 0.5,
    landing: top_of(heap.sections, column).map(top => top_of_row(F64(top.row))) else 0.0,
    is_sound: fit.has_wood and fit.is_level,
  })
}

pub fn PlumbLine.draw(self, pen: Pen, feet: F64) {
  color = if @is_sound { "rgb(169 227 154 / 0.95)" } else { "rgb(255 243 220 / 0.6)" }
  set_stroke(pen, color, 0.04)
  pen.set_line_dash([0.001, 0.14])
  stroke_line(pen, [(@x, feet + 0.12), (@x, @landing - 0.1)])
  pen.set_line_dash(List<F64>())
  set_stroke(pen, color, 0.06)
  stroke_line(pen, [(@x - 0.17, @landing - 0.03), (@x + 0.17, @landing - 0.03)])
}

// The chosen piece, the ways that it can go, and the way that it's about to.
pub data Choice { piece: Piece, sides: List<Side>, aim: Side? }

pub fn draw_choice(pen: Pen, choice: Choice, poses: [Pose]) {
  (first, length) = (poses[choice.piece.first], F64(choice.piece.length()))
  set_stroke(pen, cream, 0.04)
  pen.begin_path()
  pen.round_rect(first.x, first.y - 0.01, length, row_height + 0.02, 0.22)
  pen.stroke()
  for side in choice.sides {
    x = if side == :left { first.x - 0.45 } else { first.x + length + 0.45 }
    draw_arrow(pen, x, first.middle().1, side, choice.aim == side)
  }
}

fn draw_arrow(pen: Pen, x: F64, y: F64, side: Side, is_aimed: Bool) {
  way = F64(side.direction.across)
  pen.fill_style = if is_aimed { cream } else { soot }
  fill_oval(pen, x, y, 0.27, 0.27)
  set_stroke(pen, cream, 0.025)
  pen.stroke()
  set_stroke(pen, if is_aimed { soot } else { cream }, 0.06)
  stroke_line(pen, [(x - way * 0.04, y - 0.12), (x + way * 0.08, y), (x - way * 0.04, y + 0.12)])
}
