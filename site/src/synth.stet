// Every sound is made here, from noise and plain tones.
import browser
import random

pub type Sound = scrape | thud | flare | crackle | whistle

// Every sound reaches the speakers through `outlet`.
pub type Synth { context: AudioContext, noise: AudioBuffer, outlet: GainNode }

const noise_rate = 44100

pub fn Synth.open() -> Synth? {
  if not window.supports("AudioContext") { return none }
  context = AudioContext()
  var rng = random.new(7)
  noise = context.create_buffer(1, noise_rate, noise_rate)
  noise.copy_to_channel(List.filled_by(noise_rate, _ => F32(rng.float() * 2.0 - 1.0)), 0)
  Synth { context, noise, outlet: new_outlet(context) }
}

fn new_outlet(context: AudioContext) -> GainNode {
  outlet = GainNode(context)
  outlet.connect(context.destination)
  outlet
}

// Cuts off every sound that has begun, for good.
pub fn Synth.silence(edit self) {
  @outlet.disconnect()
  @outlet = new_outlet(@context)
}

pub fn Synth.play(self, sound: Sound) {
  chance = F64(Random.below(100)) / 100.0
  match sound {
    :scrape => @hiss(450.0 + 200.0 * chance, Swell { volume: 0.3, rise: 0.03, seconds: 0.25 })
    :flare => @hiss(280.0, Swell { volume: 0.35, rise: 0.2, seconds: 0.9 })
    :crackle => @hiss(1200.0 + 3500.0 * chance, Swell {
      volume: 0.02 + 0.1 * chance.powi(3),
      rise: 0.001,
      seconds: 0.03,
    })
    :thud => {
      @tone(140.0, 50.0, Swell { volume: 0.4, rise: 0.005, seconds: 0.22 })
      @hiss(900.0, Swell { volume: 0.25, rise: 0.003, seconds: 0.12 })
    }
    :whistle => {
      @tone(780.0, 1175.0, Swell { volume: 0.035, rise: 1.2, seconds: 3.0 })
      @tone(985.0, 1480.0, Swell { volume: 0.02, rise: 1.4, seconds: 3.0 })
      @hiss(3800.0, Swell { volume: 0.04, rise: 1.0, seconds: 3.2 })
    }
  }
}

// A sound takes `rise` seconds to reach its volume, and has died away after `seconds`.
data Swell { volume: F64, rise: F64, seconds: F64 }

fn Synth.hiss(self, pitch: F64, swell: Swell) {
  source = AudioBufferSourceNode(@context, buffer: @noise, loop_value: true)
  filter = BiquadFilterNode(@context, type: :bandpass, frequency: pitch)
  source.connect(filter)
  filter.connect(@output(swell))
  source.start(@context.current_time)
  source.stop(@context.current_time + swell.seconds)
}

fn Synth.tone(self, from: F64, to: F64, swell: Swell) {
  now = @context.current_time
  source = OscillatorNode(@context, frequency: from)
  source.frequency.set_target_at_time(to, now, swell.seconds / 5.0)
  source.connect(@output(swell))
  source.start(now)
  source.stop(now + swell.seconds)
}

fn Synth.output(self, swell: Swell) -> GainNode {
  now = @context.current_time
  node = GainNode(@context)
  node.gain.set_value_at_time(0, now)
  node.gain.linear_ramp_to_value_at_time(swell.volume, now + swell.rise)
  node.gain.exponential_ramp_to_value_at_time(0.0005, now + swell.seconds)
  node.connect(@outlet)
  node
}
