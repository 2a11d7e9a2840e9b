// What's drawn over the fire to help the player.
import browser
import ../forecast { Forecast }
import ../heap { Heap, Side }
import ../kettle { Kettle, top_of }
import ../piece { Piece }
import ./camera { row_height, top_of_row }
import ./paint { Pen, fill_oval, set_stroke, stroke_line }
import ./pose { Pose }

const cream = "#fff3dc"
const soot = "rgb(21 16 14 / 0.75)"

// Shows where one of the kettle's feet would come down.
pub data PlumbLine { x: F64, landing: F64, is_sound: Bool }

pub fn plumb_lines(heap: Heap, kettle: Kettle) -> List<PlumbLine> {
  fit = kettle.fit(heap)
  [kettle.left, kettle.right].map(column => PlumbLine {
    x: F64(column) + 0.5,
    landing: top_of(heap.sections, column).map(top => top_of_row(F64(top.row))) else 0.0,
    is_sound: fit.has_wood and fit.is_level,
  })
}

pub fn PlumbLine.draw(self, pen: Pen, feet: F64) {
  color = if @is_sound { "rgb(169 227 154 / 0.95)" } else { "rgb(255 243 220 / 0.6)" }
  set_stroke(pen, color, 0.04)
  pen.set_line_dash([0.001, 0.14])
  stroke_line(pen, [(@x, feet + 0.12), (@x, @landing - 0.1)])
  pen.set_line_dash(List<F64>())
  set_stroke(pen, color, 0.06)
  stroke_line(pen, [(@x - 0.17, @landing - 0.03), (@x + 0.17, @landing - 0.03)])
}

// The chosen piece, the ways that it can go, and the way that it's about to.
pub data Choice { piece: Piece, sides: List<Side>, aim: Side? }

pub fn draw_choice(pen: Pen, choice: Choice, poses: [Pose]) {
  (first, length) = (poses[choice.piece.first], F64(choice.piece.length()))
  set_stroke(pen, cream, 0.04)
  pen.begin_path()
  pen.round_rect(first.x, first.y - 0.01, length, row_height + 0.02, 0.22)
  pen.stroke()
  for side in choice.sides {
    if choice.aim is some(aim) and aim != side { continue }
    x = if side == :left { first.x - 0.45 } else { first.x + length + 0.45 }
    draw_arrow(pen, x, first.middle().1, side, choice.aim == side)
  }
}

fn draw_arrow(pen: Pen, x: F64, y: F64, side: Side, is_aimed: Bool) {
  way = F64(side.direction.across)
  pen.fill_style = if is_aimed { cream } else { soot }
  fill_oval(pen, x, y, 0.27, 0.27)
  set_stroke(pen, cream, 0.025)
  pen.stroke()
  set_stroke(pen, if is_aimed { soot } else { cream }, 0.06)
  stroke_line(pen, [(x - way * 0.04, y - 0.12), (x + way * 0.08, y), (x - way * 0.04, y + 0.12)])
}

pub fn draw_forecast(pen: Pen, forecast: Forecast, poses: [Pose]) {
  pen.set_line_dash([0.12, 0.12])
  for landing in forecast.landings {
    pen.begin_path()
    pen.round_rect(
      F64(landing.column) + 0.06,
      top_of_row(F64(landing.row)) + 0.06,
      F64(landing.length) - 0.12,
      row_height - 0.12,
      0.18,
    )
    set_stroke(pen, soot, 0.09)
    pen.stroke()
    set_stroke(pen, "#a8dcff", 0.045)
    pen.stroke()
  }

  pen.set_line_dash(List<F64>())
  for index in forecast.catching { draw_flame_badge(pen, poses[index]) }
  for index in forecast.crumbling { draw_cross_badge(pen, poses[index]) }
}

fn draw_flame_badge(pen: Pen, pose: Pose) {
  (x, y) = pose.middle()
  pen.fill_style = soot
  fill_oval(pen, x, y, 0.24, 0.24)
  pen.fill_style = "#ffb02e"
  pen.begin_path()
  pen.move_to(x, y - 0.18)
  pen.bezier_curve_to(x + 0.18, y - 0.02, x + 0.15, y + 0.15, x, y + 0.15)
  pen.bezier_curve_to(x - 0.13, y + 0.15, x - 0.16, y + 0.02, x - 0.1, y - 0.07)
  pen.quadratic_curve_to(x - 0.02, y + 0.02, x, y - 0.18)
  pen.fill()
}

fn draw_cross_badge(pen: Pen, pose: Pose) {
  (x, y) = pose.middle()
  pen.fill_style = soot
  fill_oval(pen, x, y, 0.24, 0.24)
  set_stroke(pen, "#e2deda", 0.06)
  stroke_line(pen, [(x - 0.09, y - 0.09), (x + 0.09, y + 0.09)])
  stroke_line(pen, [(x - 0.09, y + 0.09), (x + 0.09, y - 0.09)])
}

// Chevrons ripple along a log in the way that it should be poked.
pub fn draw_hint(pen: Pen, piece: Piece, side: Side, poses: [Pose], seconds: F64) {
  way = F64(side.direction.across)
  for index in piece.first..=piece.last {
    (middle, y) = poses[index].middle()
    x = middle + 0.07 * (seconds * 5.0 - way * middle).sin()
    for (color, width) in [(soot, 0.19), ("#a9e39a", 0.1)] {
      set_stroke(pen, color, width)
      stroke_line(pen, [
        (x - way * 0.09, y - 0.19),
        (x + way * 0.09, y),
        (x - way * 0.09, y + 0.19),
      ])
    }
  }
}
