// Makes the page's sounds with Web Audio. It's behind a port so that tests can listen.
import browser
import ./song { Sound }

pub port Speaker {
  play(sound: Sound)

  // Fades out all that's playing, and its echo.
  hush()
}

pub data WebSpeaker {}

pub WebSpeaker is Speaker {
  fn play(self, sound: Sound) { start(sound) }
  fn hush(self) { fade_out() }
}

// Voices go into `choir`, which is swapped for a new one to hush them, and from there into `air`.
// Their echo would ring on there, so `output` is turned down too, until the next sound.
data Rig { context: AudioContext, choir: GainNode, air: GainNode, output: GainNode }

const full_volume = 0.75

// A browser allows sound only after a click or a key press, so this is made for the first one.
var rig: Rig? = none

fn start(sound: Sound) {
  if @rig is none and window.supports("AudioContext") { @rig = new_rig() }
  Rig { context, choir, output, .. } = @rig else return
  if context.state != :running { wake(context) }
  output.gain.set_target_at_time(full_volume, context.current_time, 0.02)

  now = context.current_time + 0.03
  tone = OscillatorNode(
    context,
    periodic_wave: PeriodicWave(context, imag: [0.0] + sound.timbre.harmonics),
  )
  tone.frequency.set_value_curve_at_time(sound.pitches, now, sound.seconds)

  vibrato = OscillatorNode(context, frequency: sound.timbre.vibrato_rate)
  depth = GainNode(context, gain: 0)
  depth.gain.set_target_at_time(sound.timbre.vibrato_depth, now, sound.seconds / 3.0)
  vibrato.connect(depth).connect(tone.detune)

  // The mouth opens as the howl swells, which lets the overtones out.
  mouth = BiquadFilterNode(context, type: :lowpass, q: 5)
  mouth.frequency.set_value_curve_at_time(
    sound.swell.map(level => 450.0 + 1500.0 * level * level),
    now,
    sound.seconds,
  )

  breath = GainNode(context, gain: 0)
  breath.gain.set_value_curve_at_time(
    sound.swell.map(level => 0.16 * level * sound.timbre.volume),
    now,
    sound.seconds,
  )
  tone
    .connect(mouth)
    .connect(breath)
    .connect(StereoPannerNode(context, pan: sound.pan))
    .connect(choir)

  for oscillator in [tone, vibrato] {
    oscillator.start(now)
    oscillator.stop(now + sound.seconds)
  }
}

// A phone suspends a page's sound after a call, or a spell in the background.
action wake(context: AudioContext) {
  overlap if running

  await context.resume() catch _ { return }
}

fn fade_out() {
  Rig { context, choir, air, output } = @rig else return
  for node in [choir, output] { node.gain.set_target_at_time(0, context.current_time, 0.06) }
  @rig = Rig { context, choir: feeding(context, air), air, output }
}

fn feeding(context: AudioContext, target: AudioNode) -> GainNode {
  node = GainNode(context)
  node.connect(target)
  node
}

fn new_rig() -> Rig {
  context = AudioContext()

  // This keeps sixteen dogs at once from clipping.
  limiter = DynamicsCompressorNode(context, threshold: -18, ratio: 14)
  output = GainNode(context, gain: full_volume)
  limiter.connect(output).connect(context.destination)

  air = feeding(context, limiter)
  air.connect(ConvolverNode(context, buffer: echo(context))).connect(limiter)
  Rig { context, choir: feeding(context, air), air, output }
}

// The valley's reply to a single clap: a dull noise that dies away over a few seconds.
fn echo(context: AudioContext) -> AudioBuffer {
  length = (context.sample_rate * 3.5).to_int_clamped(1, 1_000_000)
  buffer = AudioBuffer(length: length, number_of_channels: 2, sample_rate: context.sample_rate)
  for channel in 0..2 {
    var samples = List<F32>(), smoothed = 0.0
    for i in 0..length {
      smoothed += 0.5 * (noise(i + channel * length) - smoothed)
      samples.push(F32(smoothed * (1.0 - F64(i) / F64(length)).pow(3.0)))
    }

    buffer.copy_to_channel(samples, channel)
  }

  buffer
}

// A cheap stand-in for a random number from -1 to 1.
fn noise(index: Int) -> F64 {
  scrambled = (F64(index) * 12.9898).sin() * 43758.5453
  2.0 * (scrambled - scrambled.floor()) - 1.0
}
