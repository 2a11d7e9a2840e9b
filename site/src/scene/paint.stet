// Small tools that all of the drawings share.
import browser
import math { tau }

pub type Pen = CanvasRenderingContext2D

pub data Color { red: F64, green: F64, blue: F64 }

pub fn Color.new(hex: Int) -> Color {
  Color { red: F64(hex >> 16), green: F64((hex >> 8) & 255), blue: F64(hex & 255) }
}

pub fn Color.toward(self, other: Color, part: F64) -> Color {
  Color {
    red: mix(@red, other.red, part),
    green: mix(@green, other.green, part),
    blue: mix(@blue, other.blue, part),
  }
}

pub fn Color.css(self, opacity: F64 = 1.0) -> Text {
  "rgb({@red.round()} {@green.round()} {@blue.round()} / {opacity.to_fixed(3)})"
}

pub fn mix(from: F64, to: F64, part: F64) -> F64 { from + (to - from) * part }

// A number from 0 to 1 that looks random, but is the same in every frame.
pub fn scatter(seed: Int, salt: Int) -> F64 {
  ((F64(seed) * 127.1 + F64(salt) * 311.7 + 1.3).sin() * 43758.5453).floor_mod(1.0)
}

// Wanders between -1 and 1 as a flame does.
pub fn flicker(seconds: F64, seed: Int) -> F64 {
  phase = F64(seed) * 2.4
  0.5 * (seconds * 4.3 + phase).sin()
    + 0.3 * (seconds * 7.9 + phase * 1.7).sin()
    + 0.2 * (seconds * 13.1 + phase * 2.9).sin()
}

pub fn oval(pen: Pen, x: F64, y: F64, radius_x: F64, radius_y: F64) {
  pen.begin_path()
  pen.ellipse(x, y, radius_x, radius_y, 0, 0, tau)
}

pub fn fill_oval(pen: Pen, x: F64, y: F64, radius_x: F64, radius_y: F64) {
  oval(pen, x, y, radius_x, radius_y)
  pen.fill()
}

pub fn set_stroke(pen: Pen, color: Str, width: F64) {
  pen.stroke_style = color
  pen.line_width = width
}

pub fn outline(pen: Pen, points: [(F64, F64)]) {
  pen.begin_path()
  for (x, y) in points { pen.line_to(x, y) }
}

pub fn stroke_line(pen: Pen, points: [(F64, F64)]) {
  outline(pen, points)
  pen.stroke()
}

pub fn fill_shape(pen: Pen, points: [(F64, F64)]) {
  outline(pen, points)
  pen.fill()
}

// The colors are spread evenly from `top` to `bottom`.
pub fn shading(pen: Pen, top: F64, bottom: F64, colors: [Color]) -> CanvasGradient {
  gradient = pen.create_linear_gradient(0, top, 0, bottom)
  for index, color in colors {
    gradient.add_color_stop(F64(index) / F64(colors.size - 1), color.css())
  }

  gradient
}

// A round patch of color that fades to nothing at its edge.
pub fn glow(pen: Pen, x: F64, y: F64, radius: F64, color: Color, opacity: F64) {
  gradient = pen.create_radial_gradient(x, y, 0, x, y, radius)
  gradient.add_color_stop(0, color.css(opacity: opacity))
  gradient.add_color_stop(0.45, color.css(opacity: opacity * 0.35))
  gradient.add_color_stop(1, color.css(opacity: 0.0))
  pen.fill_style = gradient
  pen.fill_rect(x - radius, y - radius, radius * 2.0, radius * 2.0)
}
