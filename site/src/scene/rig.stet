// The kettle, and the frame and chain that it hangs from.
import browser
import math { pi }
import ../kettle { Kettle }
import ./camera { hearth_width }
import ./paint { Color, Pen, fill_oval, fill_shape, oval, set_stroke, shading, stroke_line }

const crossbar = -8.1
const handle_height = 2.7
const brass = "#dcb065"
const enamel = [Color(0x3f8f96), Color(0x2a6f7a), Color(0x1f5560), Color(0x35524f), Color(0xc4763a)]

// `feet` is the y of the kettle's feet, and `boil` runs from 0 when cold to 1 at a rolling boil.
pub data Hanging { kettle: Kettle, feet: F64, boil: F64 = 0.0 }

fn Hanging.middle(self) -> F64 { F64(@kettle.left + @kettle.right + 1) / 2.0 }
fn Hanging.radius(self) -> F64 { F64(@kettle.right - @kettle.left) / 2.0 + 0.28 }

pub fn Hanging.spout(self) -> (F64, F64) { (@middle() + @radius() + 0.58, @feet - 1.55) }

// Lets the chain out or takes it in, and heats the water while the kettle is resting.
pub fn Hanging.approach(edit self, feet: F64, is_resting: Bool, seconds: F64) {
  @feet += (feet - @feet) * (1.0 - (-5.0 * seconds).exp())
  has_landed = is_resting and (feet - @feet).abs() < 0.05
  @boil = if has_landed { min(@boil + seconds, 1.0) } else { 0.0 }
}

pub fn draw_frame(pen: Pen) {
  for (x, outward) in [(-0.25, -1.0), (hearth_width + 0.25, 1.0)] {
    draw_stick(pen, [
      (x, 0.1),
      (x + outward * 0.05, -2.6),
      (x - outward * 0.03, -5.3),
      (x, crossbar + 0.2),
      (x + outward * 0.22, crossbar - 0.3),
    ])
  }

  draw_stick(pen, [
    (-0.65, crossbar - 0.03),
    (hearth_width / 2.0, crossbar + 0.02),
    (hearth_width + 0.65, crossbar - 0.04),
  ])
  draw_stick(pen, [(-0.24, crossbar + 0.25), (-0.05, crossbar - 0.28)])
  draw_stick(pen, [(hearth_width + 0.24, crossbar + 0.25), (hearth_width + 0.05, crossbar - 0.28)])
}

fn draw_stick(pen: Pen, points: [(F64, F64)]) {
  set_stroke(pen, "#241811", 0.16)
  stroke_line(pen, points)
  set_stroke(pen, "#473020", 0.07)
  pen.stroke()
}

pub fn Hanging.draw(self, pen: Pen, seconds: F64) {
  pen.save()
  pen.translate(@middle(), @feet)
  draw_chain(pen, crossbar - @feet)
  draw_handle_and_feet(pen, @radius())
  draw_lid(pen, @boil * max((seconds * 17.0).sin() * (seconds * 2.3).sin(), 0.0))
  draw_body(pen, @radius())
  pen.restore()
}

fn draw_chain(pen: Pen, top: F64) {
  set_stroke(pen, "#77727d", 0.03)
  var y = -handle_height - 0.06, is_edge_on = false
  while y > top {
    oval(pen, 0.0, y, if is_edge_on { 0.008 } else { 0.055 }, 0.1)
    pen.stroke()
    y -= 0.15
    is_edge_on = not is_edge_on
  }
}

fn draw_handle_and_feet(pen: Pen, radius: F64) {
  set_stroke(pen, brass, 0.08)
  pen.begin_path()
  pen.ellipse(0, -1.3, radius * 0.68, handle_height - 1.3, 0, pi, 0)
  pen.stroke()
  pen.fill_style = brass
  for x in [0.28 - radius, radius - 0.28] {
    fill_shape(pen, [
      (x - 0.17, 0.0),
      (x - 0.07, -0.12),
      (x * 0.85, -0.4),
      (x + 0.07, -0.12),
      (x + 0.17, 0.0),
    ])
    pen.fill_rect(x - 0.08, -0.35, 0.16, 0.3)
  }
}

fn draw_lid(pen: Pen, rattle: F64) {
  y = -1.58 - 0.07 * rattle
  pen.fill_style = brass
  fill_oval(pen, 0.0, y - 0.27, 0.12, 0.1)
  pen.fill_style = "#57a7ab"
  fill_oval(pen, 0.0, y, 0.52, 0.2)
}

fn draw_body(pen: Pen, radius: F64) {
  pen.fill_style = shading(pen, -1.6, -0.18, enamel)
  pen.begin_path()
  pen.move_to(radius - 0.2, -0.45)
  pen.bezier_curve_to(radius + 0.55, -0.55, radius + 0.3, -1.2, radius + 0.72, -1.5)
  pen.line_to(radius + 0.42, -1.52)
  pen.bezier_curve_to(radius + 0.1, -1.3, radius + 0.2, -0.98, radius - 0.3, -0.98)
  pen.fill()

  pen.begin_path()
  pen.move_to(-0.6, -1.58)
  pen.line_to(0.6, -1.58)
  pen.bezier_curve_to(radius - 0.2, -1.5, radius, -1.0, radius, -0.48)
  pen.quadratic_curve_to(radius, -0.18, radius - 0.35, -0.18)
  pen.line_to(0.35 - radius, -0.18)
  pen.quadratic_curve_to(-radius, -0.18, -radius, -0.48)
  pen.bezier_curve_to(-radius, -1.0, 0.2 - radius, -1.5, -0.6, -1.58)
  pen.fill()
  draw_trim(pen, radius)
}

fn draw_trim(pen: Pen, radius: F64) {
  set_stroke(pen, "#efe3c8", 0.06)
  stroke_line(pen, [(-0.6, -1.58), (0.6, -1.58)])
  set_stroke(pen, "rgb(239 227 200 / 0.6)", 0.03)
  stroke_line(pen, [(0.02 - radius, -0.56), (radius - 0.02, -0.56)])
  set_stroke(pen, "rgb(255 255 255 / 0.25)", 0.09)
  pen.begin_path()
  pen.move_to(0.22 - radius, -0.8)
  pen.quadratic_curve_to(0.33 - radius, -1.18, -radius * 0.52, -1.34)
  pen.stroke()
}
