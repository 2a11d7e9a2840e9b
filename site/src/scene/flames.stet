// Flames, and the light that they throw. Only an ember that has air has flames.
import browser
import ./camera { row_height }
import ./paint { Color, Pen, flicker, glow, scatter }
import ./pose { Pose }

const firelight = Color(0xff7a24)

// The tall flames are drawn before the logs, so that they hide nothing that a player has to read.
pub fn draw_behind(pen: Pen, poses: [Pose], seconds: F64) {
  pen.save()
  pen.global_composite_operation = :lighter
  light_the_clearing(pen, poses, seconds)
  for pose in poses {
    strength = pose.heat() * pose.air
    if strength <= 0.0 { continue }
    base = pose.y + row_height * 0.55
    for tongue in 0..3 {
      seed = pose.index * 3 + tongue
      x = pose.x + 0.22 + 0.28 * F64(tongue)
      height = strength * (1.7 + 0.7 * scatter(seed, 1) + 0.45 * flicker(seconds, seed))
      lean = 0.34 * flicker(seconds * 0.7, seed + 50)
      pen.global_composite_operation = :source_over
      draw_tongue(pen, x, base, 0.4, height, lean, Color(0xff6412))
      pen.global_composite_operation = :lighter
      draw_tongue(pen, x, base, 0.24, height * 0.68, lean * 0.6, Color(0x80681e))
    }
  }

  pen.restore()
}

pub fn draw_in_front(pen: Pen, poses: [Pose], seconds: F64) {
  pen.save()
  pen.global_composite_operation = :lighter
  for pose in poses {
    if pose.heat() <= 0.0 { continue }
    (x, y) = pose.middle()
    glow(pen, x, y, 1.5, firelight, pose.heat() * (0.17 + 0.03 * flicker(seconds, pose.index)))
    for tongue in 0..2 {
      seed = pose.index * 2 + tongue + 100
      height = pose.heat() * pose.air * (0.42 + 0.2 * flicker(seconds * 1.3, seed))
      draw_tongue(
        pen,
        x - 0.2 + 0.4 * F64(tongue),
        pose.y + 0.16,
        0.13,
        height,
        0.08 * flicker(seconds, seed + 9),
        Color(0xb86a1c),
      )
    }
  }

  pen.restore()
}

fn light_the_clearing(pen: Pen, poses: [Pose], seconds: F64) {
  heat = poses.sum(pose => pose.heat())
  if heat <= 0.0 { return }
  x = poses.sum(pose => pose.middle().0 * pose.heat()) / heat
  strength = min(heat.sqrt() / 2.0, 1.0) * (0.93 + 0.07 * flicker(seconds, 0))
  glow(pen, x, -1.0, 5.5, firelight, 0.3 * strength)

  // Squashed, the same glow lies on the ground.
  pen.save()
  pen.scale(1, 0.24)
  glow(pen, x, 1.2, 7.5, firelight, 0.55 * strength)
  pen.restore()
}

fn draw_tongue(pen: Pen, x: F64, base: F64, width: F64, height: F64, lean: F64, color: Color) {
  tip = base - height
  gradient = pen.create_linear_gradient(0, base, 0, tip)
  gradient.add_color_stop(0, color.css(opacity: 0.0))
  gradient.add_color_stop(0.25, color.css(opacity: 0.85))
  gradient.add_color_stop(1, color.css(opacity: 0.2))
  pen.fill_style = gradient
  pen.begin_path()
  pen.move_to(x, base)
  pen.bezier_curve_to(
    x - width * 1.7,
    base - height * 0.15,
    x - width * 0.2 - lean,
    base - height * 0.6,
    x + lean,
    tip,
  )
  pen.bezier_curve_to(
    x + width * 0.2 - lean,
    base - height * 0.6,
    x + width * 1.7,
    base - height * 0.15,
    x,
    base,
  )
  pen.fill()
}
