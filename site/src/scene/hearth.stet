// The ring of stones, and the ash that collects inside it.
import browser
import math { pi }
import ../section { columns }
import ./camera { hearth_middle }
import ./paint { Color, Pen, fill_oval, scatter, shading }
import ./pose { Pose }

const ring_radius = 5.0
const stones_in_half_ring = 14

pub fn draw_behind(pen: Pen) {
  pen.fill_style = "#0e0a09"
  fill_oval(pen, hearth_middle, 0.15, ring_radius, 0.62)
  for stone in 1..stones_in_half_ring { draw_stone(pen, -stone, Color(0x2e2a2b)) }
}

pub fn draw_in_front(pen: Pen, poses: [Pose]) {
  for column in 0..columns {
    draw_ash(pen, column, poses.sum(pose => if pose.x == F64(column) {
      pose.crumbled()
    } else {
      0.0
    }))
  }

  warmth = min(poses.sum(pose => pose.heat()) / 3.0, 1.0)
  lit = Color(0x4c4a52).toward(Color(0xa9744f), warmth)

  // The nearest stones are in the middle, so they're drawn last.
  for step in 0..=stones_in_half_ring / 2 {
    draw_stone(pen, step, lit)
    draw_stone(pen, stones_in_half_ring - step, lit)
  }
}

// Stones are numbered round the ring from the right, and those at the back are negative.
fn draw_stone(pen: Pen, number: Int, lit: Color) {
  angle = pi * F64(number) / F64(stones_in_half_ring)
  (x, y) = (hearth_middle + ring_radius * angle.cos(), 0.32 + 0.66 * angle.sin())
  size = 1.0 + 0.12 * angle.sin()
  width = size * (0.38 + 0.1 * scatter(number, 1))
  height = size * (0.36 + 0.14 * scatter(number, 2)) + 0.3 * angle.cos().powi(16)
  peak = x + width * (scatter(number, 3) - 0.5)
  pen.fill_style =
    shading(pen, y - height, y + 0.05, [lit, lit.toward(Color(0x25222a), 0.7), Color(0x151318)])
  pen.begin_path()
  pen.move_to(x - width, y - 0.06)
  pen.quadratic_curve_to(x - width, y - height, peak, y - height)
  pen.quadratic_curve_to(x + width, y - height * 0.95, x + width, y - 0.06)
  pen.quadratic_curve_to(x, y + 0.14, x - width, y - 0.06)
  pen.fill()
}

// Ash sifts down in front of the logs, where it plainly holds nothing up.
fn draw_ash(pen: Pen, column: Int, sections: F64) {
  if sections <= 0.0 { return }
  (x, y) = (F64(column) + 0.5, 0.3 + 0.06 * scatter(column, 4))
  (width, height) = (0.46 * sections.cbrt(), 0.19 * sections.sqrt())
  pen.fill_style = shading(pen, y - height, y + 0.05, [Color(0xbdb2a8), Color(0x5d5551)])
  pen.begin_path()
  pen.move_to(x - width, y)
  pen.bezier_curve_to(x - width * 0.4, y - height * 0.3, x - width * 0.3, y - height, x, y - height)
  pen.bezier_curve_to(x + width * 0.3, y - height, x + width * 0.4, y - height * 0.3, x + width, y)
  pen.quadratic_curve_to(x, y + 0.1, x - width, y)
  pen.fill()
}
