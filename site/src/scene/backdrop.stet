// The lake shore behind the fire. Its night passes as the fires do.
import browser
import ./camera { Camera, hearth_middle }
import ./paint { Color, Pen, fill_oval, fill_shape, glow, mix, scatter, shading }

const horizon = -2.7
const shore = -1.25
const ink = Color(0x070b12)
const starlight = Color(0xf4f1de)

data Sky { zenith: Color, middle: Color, low: Color, stars: F64 }

const dusk = Sky {
  zenith: Color(0x161d42),
  middle: Color(0x453a6b),
  low: Color(0xc97a6a),
  stars: 0.5,
}

const midnight = Sky {
  zenith: Color(0x060a1c),
  middle: Color(0x111c3b),
  low: Color(0x27405f),
  stars: 1.0,
}

const dawn = Sky {
  zenith: Color(0x1b3158),
  middle: Color(0x4a6c8c),
  low: Color(0xe0b088),
  stars: 0.25,
}

fn sky_at(night: F64) -> Sky {
  twilight = if night < 0.5 { dusk } else { dawn }
  part = ((night - 0.5) * 2.0).powi(2)
  Sky {
    zenith: midnight.zenith.toward(twilight.zenith, part),
    middle: midnight.middle.toward(twilight.middle, part),
    low: midnight.low.toward(twilight.low, part),
    stars: mix(midnight.stars, twilight.stars, part),
  }
}

// `night` runs from 0 at dusk to 1 at dawn.
pub fn draw(pen: Pen, camera: Camera, night: F64, seconds: F64) {
  sky = sky_at(night)
  fill_band(pen, camera, camera.top(), horizon, [sky.zenith, sky.middle, sky.low])
  draw_stars(pen, camera, sky.stars, seconds)
  draw_moon(pen, night)
  draw_ridge(pen, camera, 1, 2.1, sky.middle.toward(ink, 0.25))
  draw_ridge(pen, camera, 2, 1.0, sky.middle.toward(ink, 0.55))
  draw_lake(pen, camera, sky, seconds)
  fill_band(pen, camera, shore, camera.bottom(), [
    Color(0x121712), Color(0x1d1713), Color(0x100c0b),
  ])
  draw_pines(pen, camera, sky.zenith.toward(ink, 0.75))
}

fn fill_band(pen: Pen, camera: Camera, top: F64, bottom: F64, colors: [Color]) {
  pen.fill_style = shading(pen, top, bottom, colors)

  // Each band runs a little under the next, so that no seam shows.
  pen.fill_rect(camera.left(), top, camera.right() - camera.left(), bottom - top + 0.1)
}

fn draw_stars(pen: Pen, camera: Camera, brightness: F64, seconds: F64) {
  pen.fill_style = starlight.css()
  for star in 0..110 {
    height = scatter(star, 2)
    twinkle = 0.75 + 0.25 * (seconds * (0.6 + scatter(star, 3)) + F64(star)).sin()
    radius = 0.009 + 0.018 * scatter(star, 4).powi(3)
    pen.global_alpha = brightness * twinkle * height.sqrt()
    fill_oval(
      pen,
      mix(camera.left(), camera.right(), scatter(star, 1)),
      mix(horizon, camera.top(), height),
      radius,
      radius,
    )
  }

  pen.global_alpha = 1
}

fn draw_moon(pen: Pen, night: F64) {
  (x, y) = (mix(0.7, 8.3, night), -7.2 + 3.0 * (night - 0.5).powi(2))
  glow(pen, x, y, 1.5, starlight, 0.14)
  pen.fill_style = starlight.css()
  pen.begin_path()
  pen.arc(x, y, 0.34, -1.2, 2.3)
  pen.quadratic_curve_to(x + 0.36, y + 0.2, x + 0.123, y - 0.317)
  pen.fill()
}

fn draw_ridge(pen: Pen, camera: Camera, seed: Int, height: F64, color: Color) {
  var points: List<(F64, F64)> = [(camera.left(), horizon + 0.1)]
  for step in (camera.left() * 3.0).to_int_clamped() - 1
      ..(camera.right() * 3.0).to_int_clamped() + 2 {
    x = F64(step) / 3.0
    peaks = 1.0 - (x * 0.43 + F64(seed) * 2.6).sin().abs()
    swell = 0.3 + 0.15 * (x * 1.3 + F64(seed)).sin()
    points.push((x, horizon - height * (0.5 * peaks + swell + 0.07 * scatter(step, seed))))
  }

  points.push((camera.right(), horizon + 0.1))
  pen.fill_style = color.css()
  fill_shape(pen, points)
}

fn draw_lake(pen: Pen, camera: Camera, sky: Sky, seconds: F64) {
  fill_band(pen, camera, horizon, shore, [
    sky.low.toward(sky.zenith, 0.6),
    sky.zenith.toward(ink, 0.2),
  ])
  pen.fill_style = sky.low.css(opacity: 0.22)
  for ripple in 0..36 {
    x = mix(camera.left(), camera.right(), scatter(ripple, 5))
      + 0.2 * (seconds * 0.4 + F64(ripple)).sin()
    fill_oval(
      pen,
      x,
      mix(horizon, shore, scatter(ripple, 6)),
      0.2 + 0.5 * scatter(ripple, 7),
      0.012,
    )
  }
}

// The trees stand to either side, and leave clear sky behind the heap.
fn draw_pines(pen: Pen, camera: Camera, color: Color) {
  pen.fill_style = color.css()
  for tree in 0..((camera.right() - 8.0) * 3.0).to_int_clamped() {
    distance = 4.9 + F64(tree) * 0.36 + 0.3 * scatter(tree, 8)
    x = hearth_middle + (if tree % 2 == 0 { distance } else { -distance })
    draw_pine(pen, x, min(2.2 + F64(tree) * 0.55, 4.6) + 1.6 * scatter(tree, 9), tree)
  }
}

fn draw_pine(pen: Pen, x: F64, height: F64, seed: Int) {
  (tiers, tip) = (9, shore - height)
  pen.fill_rect(x - 0.05, shore - 0.5, 0.1, 0.7)
  for tier in 1..=tiers {
    y = tip + (height - 0.15) * F64(tier) / F64(tiers)
    reach = height * 0.022 * (F64(tier) + scatter(seed, tier))
    fill_shape(pen, [
      (x, max(y - height * 0.26, tip)),
      (x + reach, y),
      (x, y - 0.1),
      (x - reach, y + 0.04),
    ])
  }
}
