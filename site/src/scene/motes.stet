// Sparks, smoke, flakes of ash and steam. None of them affects the game.
import browser
import random { Rng }
import ./paint { Color, Pen, fill_oval, glow, mix }
import ./pose { Pose }

// `lift` is in sections a second, and `life` is in seconds.
table Kind | lift: F64 | life: F64 {
  spark    | 2.2       | 1.7
  smoke    | 0.9       | 4.5
  flake    | -1.6      | 1.2
  steam    | 1.2       | 2.4
}

data Mote { kind: Kind, x: F64, y: F64, drift: F64, vigor: F64, age: F64 = 0.0 }

pub type Motes { all: List<Mote>, rng: Rng }

pub fn Motes.new() -> Motes { Motes { all: [], rng: random.new(1) } }

// A fire that has just been jolted throws far more sparks.
pub fn Motes.rise_from(edit self, poses: [Pose], is_jolted: Bool, seconds: F64) {
  for pose in poses {
    @emit(
      :spark,
      pose.middle(),
      0.8,
      pose.heat() * (if is_jolted { 60.0 } else { 2.5 * pose.air }) * seconds,
    )
    @emit(:smoke, (pose.x + 0.5, pose.y - 0.6), 0.6, pose.heat() * 0.7 * seconds)
    if 0.0 < pose.crumbled() < 1.0 { @emit(:flake, pose.middle(), 0.9, 45.0 * seconds) }
  }
}

pub fn Motes.steam_from(edit self, spout: (F64, F64), boil: F64, seconds: F64) {
  @emit(:steam, spout, 0.05, boil * 18.0 * seconds)
}

// Adds `expected` motes on average.
fn Motes.emit(edit self, kind: Kind, from: (F64, F64), spread: F64, expected: F64) {
  for _ in 0..(expected + @rng.float()).floor().to_int_clamped() {
    x = from.0 + spread * (@rng.float() - 0.5)
    drift = @rng.float() - 0.5 + (if kind == :steam { 0.9 } else { 0.0 })
    @all.push(Mote { kind, x, y: from.1, drift, vigor: 0.5 + @rng.float() })
  }
}

pub fn Motes.advance(edit self, seconds: F64) {
  for edit mote in @all {
    mote.age += seconds / mote.kind.life
    mote.x += (
      mote.drift * (1.0 - mote.age) + mote.age * (mote.y * 2.0 + mote.vigor * 9.0).sin() * 0.6
    ) * seconds
    mote.y -= mote.kind.lift * mote.vigor * seconds
  }

  @all.retain(mote => mote.age < 1.0 and mote.y < 0.3)
}

pub fn Motes.draw(self, pen: Pen) {
  for mote in @all {
    left = 1.0 - mote.age
    match mote.kind {
      :spark => {
        pen.fill_style = Color(0xffe9a0).toward(Color(0xff4d12), mote.age).css(opacity: left.sqrt())
        fill_oval(pen, mote.x, mote.y, 0.018 * mote.vigor, 0.034 * mote.vigor)
      }
      :flake => {
        pen.fill_style = Color(0xc9c2ba).css(opacity: left)
        fill_oval(pen, mote.x, mote.y, 0.035, 0.022)
      }
      :smoke =>
        glow(pen, mote.x, mote.y, mix(0.4, 1.3, mote.age), Color(0xa9a0a8), 0.3 * mote.age * left)
      :steam =>
        glow(pen, mote.x, mote.y, mix(0.13, 0.95, mote.age), Color(0xffffff), 0.45 * left * left)
    }
  }
}
