// Three instruments and a room, made from Web Audio's oscillators.
import browser
import random
import ./arrangement { Voice }

// Each instrument is one sine wave whose frequency is wobbled by another, which runs `ratio` times
// as fast. The wobble starts at `brightness` and dies away, as a struck string's overtones do.
// Times are in seconds.
data Instrument { volume: F64, ratio: F64, brightness: F64, attack: F64, decay: F64 }

table instrument_for(voice: Voice) -> Instrument {
  :lead => Instrument { volume: 0.24, ratio: 2.0, brightness: 2.4, attack: 0.012, decay: 1.6 }
  :keys => Instrument { volume: 0.09, ratio: 1.0, brightness: 1.4, attack: 0.008, decay: 1.3 }
  :bass => Instrument { volume: 0.18, ratio: 1.0, brightness: 1.6, attack: 0.012, decay: 1.1 }
}

const release_seconds = 0.05

fn frequency_of(pitch: Int) -> F64 { 440.0 * (2.0).pow(F64(pitch - 69) / 12.0) }

// Returns the note's envelope, by which it can be let go sooner.
pub fn play_note(
  output: AudioNode,
  voice: Voice,
  pitch: Int,
  start: F64,
  seconds: F64,
) -> GainNode {
  (instrument, frequency) = (instrument_for(voice), frequency_of(pitch))
  carrier = OscillatorNode(output.context, frequency: frequency)
  modulator = OscillatorNode(output.context, frequency: frequency * instrument.ratio)

  depth = frequency * instrument.brightness
  wobble = GainNode(output.context, gain: depth)
  wobble.gain.set_target_at_time(depth * 0.35, start, 0.25)
  modulator.connect(wobble)
  wobble.connect(carrier.frequency)

  loudness = envelope(output.context, instrument, start, start + seconds)
  carrier.connect(loudness).connect(output)
  for oscillator in [carrier, modulator] {
    oscillator.start(block_start(output.context, start))
    oscillator.stop(start + seconds + 8.0 * release_seconds)
  }

  loudness
}

const samples_per_block = 128.0

// Web Audio makes its sound in blocks. Chromium puts the wobble out of step with a wave that starts
// partway through one, which changes the note's loudness and tone. So the waves start with the
// block, and the envelope keeps them silent until the note is due.
fn block_start(context: BaseAudioContext, time: F64) -> F64 {
  (time * context.sample_rate / samples_per_block).floor() * samples_per_block / context.sample_rate
}

fn envelope(context: BaseAudioContext, instrument: Instrument, start: F64, end: F64) -> GainNode {
  node = GainNode(context, gain: 0.0)
  node.gain.set_value_at_time(0.0, start)
  node.gain.linear_ramp_to_value_at_time(instrument.volume, start + instrument.attack)
  node.gain.set_target_at_time(instrument.volume * 0.2, start + instrument.attack, instrument.decay)
  let_go(node, end)
  node
}

// A note is let go a little early, so that a repeat of it is heard as a new one.
pub fn let_go(note: GainNode, end: F64) {
  note.gain.set_target_at_time(0.0, end - release_seconds, release_seconds)
}

// Returns a node that leads to the speakers, through some reverberation and a limiter.
pub fn build_room(context: BaseAudioContext) -> AudioNode {
  // A wave that's wobbled at its own frequency drifts off center, which would thump.
  entrance = BiquadFilterNode(context, type: :highpass, frequency: 50)
  limiter = DynamicsCompressorNode(context, threshold: -6, knee: 4, ratio: 12)
  echoes = ConvolverNode(context, buffer: fading_noise(context))
  entrance.connect(limiter).connect(context.destination)
  entrance.connect(echoes).connect(GainNode(context, gain: 0.4)).connect(limiter)
  entrance
}

// A hall answers a clap with something like this.
fn fading_noise(context: BaseAudioContext) -> AudioBuffer {
  buffer = context.create_buffer(2, context.sample_rate * 1.5, context.sample_rate)
  length = buffer.length
  var noise = random.new(1)
  for channel in 0..2 {
    samples =
      List.filled_by(length, i => F32((noise.float() - 0.5) * (-7.0 * F64(i) / F64(length)).exp()))
    buffer.copy_to_channel(samples, channel)
  }

  buffer
}
