// What's drawn over the fire to help the player.
import browser
import ../heap { Side }
import ../piece { Piece }
import ./camera { row_height }
import ./paint { Pen, fill_oval, set_stroke, stroke_line }
import ./pose { Pose }

const cream = "#fff3dc"
const soot = "rgb(21 16 14 / 0.75)"

// The chosen piece, the ways that it can go, and the way that it's about to.
pub data Choice { piece: Piece, sides: List<Side>, aim: Side? }

pub fn draw_choice(pen: Pen, choice: Choice, poses: [Pose]) {
  (first, length) = (poses[choice.piece.first], F64(choice.piece.length()))
  set_stroke(pen, cream, 0.04)
  pen.begin_path()
  pen.round_rect(first.x, first.y - 0.01, length, row_height + 0.02, 0.22)
  pen.stroke()
  for side in choice.sides {
    x = if side == :left { first.x - 0.45 } else { first.x + length + 0.45 }
    draw_arrow(pen, x, first.middle().1, side, choice.aim == side)
  }
}

fn draw_arrow(pen: Pen, x: F64, y: F64, side: Side, is_aimed: Bool) {
  way = F64(side.direction.across)
  pen.fill_style = if is_aimed { cream } else { soot }
  fill_oval(pen, x, y, 0.27, 0.27)
  set_stroke(pen, cream, 0.025)
  pen.stroke()
  set_stroke(pen, if is_aimed { soot } else { cream }, 0.06)
  stroke_line(pen, [(x - way * 0.04, y - 0.12), (x + way * 0.08, y), (x - way * 0.04, y + 0.12)])
}
