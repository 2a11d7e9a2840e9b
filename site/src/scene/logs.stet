// Bark, embers and the ends of logs.
import browser
import ./camera { row_height }
import ./paint {
  Color, Pen, fill_oval, fill_shape, flicker, mix, oval, scatter, set_stroke, shading,
}
import ./pose { End, Pose }

// The kinds of wood only help to tell logs apart, and all burn alike.
table Bark | light: Color    | dark: Color     | marks: Color {
  birch    | Color(0xe9dfcb) | Color(0x7d7265) | Color(0x2b2420)
  oak      | Color(0x94673f) | Color(0x3b2617) | Color(0x27180e)
  pine     | Color(0xbd935c) | Color(0x5a3c20) | Color(0x402a15)
  alder    | Color(0x8f856d) | Color(0x3a3428) | Color(0x252118)
}

const char = Color(0x4a1206)
const ash_gray = Color(0x9a948e)

pub fn draw(pen: Pen, poses: [Pose], seconds: F64) {
  for pose in poses {
    if pose.crumbled() >= 1.0 { continue }
    pen.save()
    pen.translate(pose.x, pose.y)
    if pose.caught() < 1.0 {
      draw_wood(pen, pose)
      if pose.left == :joined { scorch(pen, pose, 0.0, poses[pose.index - 1].caught()) }
      if pose.right == :joined { scorch(pen, pose, 1.0, poses[pose.index + 1].caught()) }
    }

    if pose.caught() > 0.0 { draw_ember(pen, pose, seconds) }
    pen.restore()
  }
}

fn trace_body(pen: Pen, pose: Pose) {
  (left, right) = (roundness(pose.left), roundness(pose.right))
  (from, to) = (inset(pose.left), 1.0 - inset(pose.right))
  pen.begin_path()
  pen.round_rect(from, 0.01, to - from, row_height - 0.02, [left, right, right, left])
}

table roundness(end: End) -> F64 {
  :joined => 0.0
  :sawn   => 0.2
  :burnt  => 0.33
}

// Joined sections overlap a little, so that no seam shows.
fn inset(end: End) -> F64 {
  if end == :joined { -0.01 } else { 0.03 }
}

fn draw_wood(pen: Pen, pose: Pose) {
  bark = Bark.all[pose.log.floor_mod(Bark.all.size)]
  half = bark.light.toward(bark.dark, 0.45)
  trace_body(pen, pose)
  pen.fill_style =
    shading(pen, 0.0, row_height, [half, bark.light, bark.light.toward(half, 0.4), half, bark.dark])
  pen.fill()
  if bark == :birch {
    draw_flecks(pen, pose.index, bark)
  } else {
    draw_furrows(pen, pose.index, bark)
  }

  if pose.left == :joined { draw_notch(pen, bark) }
  if pose.right == :sawn { draw_rings(pen, bark) }
}

// Wood darkens at the edge where it meets an ember of its own log.
fn scorch(pen: Pen, pose: Pose, edge: F64, depth: F64) {
  if depth <= 0.0 { return }
  gradient = pen.create_linear_gradient(edge, 0, 0.5, 0)
  gradient.add_color_stop(0, Color(0xe8500f).css(opacity: depth))
  gradient.add_color_stop(0.22, Color(0x240c06).css(opacity: depth * 0.9))
  gradient.add_color_stop(0.8, Color(0x240c06).css(opacity: 0.0))
  pen.fill_style = gradient
  trace_body(pen, pose)
  pen.fill()
}

fn draw_furrows(pen: Pen, seed: Int, bark: Bark) {
  for furrow in 0..7 {
    (x, y) = (
      0.1 + 0.35 * scatter(seed, furrow),
      0.11 + F64(furrow) * 0.1 + 0.04 * scatter(seed, furrow + 10),
    )
    length = 0.22 + 0.28 * scatter(seed, furrow + 20)
    set_stroke(
      pen,
      if furrow % 3 == 1 { "rgb(255 230 190 / 0.2)" } else { bark.marks.css(opacity: 0.5) },
      0.024,
    )
    pen.begin_path()
    pen.move_to(x, y)
    pen.quadratic_curve_to(
      x + length / 2.0,
      y + 0.08 * (scatter(seed, furrow + 30) - 0.5),
      x + length,
      y,
    )
    pen.stroke()
  }

  if scatter(seed, 40) < 0.2 { draw_knot(pen, bark) }
}

fn draw_knot(pen: Pen, bark: Bark) {
  pen.fill_style = bark.dark.css()
  fill_oval(pen, 0.45, 0.4, 0.13, 0.1)
  set_stroke(pen, bark.light.css(), 0.025)
  oval(pen, 0.45, 0.4, 0.07, 0.05)
  pen.stroke()
}

fn draw_flecks(pen: Pen, seed: Int, bark: Bark) {
  pen.fill_style = bark.marks.css(opacity: 0.75)
  for fleck in 0..5 {
    size = scatter(seed, fleck + 10).powi(2)
    fill_oval(
      pen,
      0.17 + F64(fleck) * 0.16,
      0.18 + 0.48 * scatter(seed, fleck),
      0.01 + 0.02 * size,
      0.04 + 0.11 * size,
    )
  }
}

// A notch shows where one section ends and the next begins.
fn draw_notch(pen: Pen, bark: Bark) {
  set_stroke(pen, bark.marks.css(opacity: 0.6), 0.028)
  pen.begin_path()
  pen.move_to(0.02, 0.03)
  pen.quadratic_curve_to(-0.07, row_height / 2.0, 0.02, row_height - 0.03)
  pen.stroke()
}

fn draw_rings(pen: Pen, bark: Bark) {
  (x, y) = (0.83, row_height / 2.0)
  pen.fill_style = shading(pen, 0.0, row_height, [Color(0xf0d3a0), Color(0xb48a55)])
  fill_oval(pen, x, y, 0.15, y - 0.03)
  set_stroke(pen, bark.dark.css(), 0.035)
  pen.stroke()
  set_stroke(pen, "rgb(110 70 30 / 0.5)", 0.014)
  for size in [0.15, 0.42, 0.68] {
    oval(pen, x, y, 0.15 * size, y * size)
    pen.stroke()
  }
}

// An ember is a glowing core under plates of char, which darken as it fades and drop off as ash.
fn draw_ember(pen: Pen, pose: Pose, seconds: F64) {
  pulse = 0.5 + 0.5 * flicker(seconds * 0.5, pose.index)
  core = Color(0xffc83d).toward(Color(0xfff0a0), pulse).toward(Color(0xff5a1c), pose.faded())
  rim = Color(0xff8a1e).toward(Color(0x8f1c0c), pose.faded())
  pen.global_alpha = pose.caught() * (1.0 - pose.crumbled()).powi(4)
  trace_body(pen, pose)
  pen.fill_style = shading(pen, 0.0, row_height, [char, rim, core, core, core, core, rim, char])
  pen.fill()

  pen.global_alpha = pose.caught() * (1.0 - pose.crumbled().powi(3))
  for plate in 0..9 {
    warmth = 0.5 + 0.5 * flicker(seconds * 0.35, pose.index * 9 + plate)
    is_middle = plate / 3 == 1
    blazing =
      Color(0x8f230c).toward(Color(0xf7821e), warmth * 0.55 + (if is_middle { 0.45 } else { 0.0 }))
    fading = Color(0x1f1413).toward(Color(0x511d16), warmth)
    color = blazing.toward(fading, pose.faded()).toward(ash_gray, min(pose.crumbled() * 2.5, 1.0))
    draw_plate(pen, pose, plate % 3, plate / 3, color)
  }
}

fn draw_plate(pen: Pen, pose: Pose, across: Int, down: Int, color: Color) {
  corners =
    [(0, 0), (1, 0), (1, 1), (0, 1)].map(step => crack_point(pose, across + step.0, down + step.1))
  (x, y) = (corners.sum(corner => corner.0) / 4.0, corners.sum(corner => corner.1) / 4.0)
  size = mix(0.63, 0.66, pose.faded()) * (1.0 - pose.crumbled())
  drop = pose.crumbled().powi(2) * scatter(pose.index, across + down * 3) * 0.7
  pen.fill_style = color.css()
  set_stroke(pen, color.css(), 0.07)
  fill_shape(pen, corners.map(corner => (mix(x, corner.0, size), mix(y, corner.1, size) + drop)))
  pen.stroke()
}

// Where the cracks cross, on a grid that's been knocked out of true.
fn crack_point(pose: Pose, across: Int, down: Int) -> (F64, F64) {
  is_rim = down == 0 or down == 3
  margin = if is_rim { 0.5 } else { 0.2 }
  x = match across {
    0 => roundness(pose.left) * margin
    3 => 1.0 - roundness(pose.right) * margin
    else => F64(across) / 3.0 + 0.22 * (scatter(pose.index, across * 4 + down) - 0.5)
  }

  wander = if is_rim { 0.0 } else { 0.16 * (scatter(pose.index, across * 4 + down + 20) - 0.5) }
  (x, mix(0.02, row_height - 0.02, F64(down) / 3.0) + wander)
}
