// Synthesizes the gong. Its oscillators never stop, and have no envelopes of their own: all that
// changes is the volumes that `play` is given.
import browser
import random
import ./patterns { Pattern }
import ./tones { Tone }

pub port Speaker {
  // Sounds a tone for each pattern, until the next call.
  play(tones: [Tone])
  hush()
}

// Each partial is a multiple of the pattern's pitch, and a volume.
const body_partials = [(0.5, 0.25), (1.0, 1.0), (2.0, 0.4), (2.012, 0.15), (3.01, 0.16)]

const shimmer_partials = [
  (2.76, 0.24), (4.07, 0.18), (4.1, 0.1), (5.41, 0.14), (6.83, 0.1), (6.87, 0.06), (8.93, 0.07),
  (11.3, 0.05),
]

// This is just long enough to keep a change of volume from clicking, in seconds.
const glide = 0.008

data Voice { body: GainNode, shimmer: GainNode }
data Synthesizer { context: AudioContext, voices: List<Voice> }

var synthesizer: Synthesizer? = none

pub data WebAudio {}

pub WebAudio is Speaker {
  fn play(self, tones: [Tone]) {
    // A browser allows sound only after a click or a key press, so this waits for the first note.
    if speaker.synthesizer is none and window.supports("AudioContext") {
      speaker.synthesizer = Synthesizer()
    }

    running = speaker.synthesizer else return
    for i, tone in tones { running.set(i, tone) }
  }

  fn hush(self) {
    running = speaker.synthesizer else return
    for i in 0..running.voices.size { running.set(i, Tone { body: 0.0, shimmer: 0.0 }) }
  }
}

// A phone suspends sound for a call or a locked screen, and lets it resume only on a press.
pub action wake() {
  overlap if running

  running = @synthesizer else return
  await running.context.resume() catch _ { return }
}

fn Synthesizer.new() -> Synthesizer {
  context = AudioContext()
  compressor = DynamicsCompressorNode(context, threshold: -14, ratio: 4, knee: 8)
  compressor.connect(context.destination)
  output = volume_into(context, compressor, 0.12)
  noise = start_noise(context)
  Synthesizer {
    context,
    voices: Pattern.all.map(pattern => start_voice(context, pattern, noise, output)),
  }
}

fn Synthesizer.set(self, index: Int, tone: Tone) {
  @voices[index].body.gain.set_target_at_time(tone.body, @context.current_time, glide)
  @voices[index].shimmer.gain.set_target_at_time(tone.shimmer, @context.current_time, glide)
}

fn start_voice(
  context: AudioContext,
  pattern: Pattern,
  noise: AudioNode,
  output: AudioNode,
) -> Voice {
  voice = Voice {
    body: volume_into(context, output, 0.0),
    shimmer: volume_into(context, output, 0.0),
  }

  start_partials(context, pattern, body_partials, voice.body)
  start_partials(context, pattern, shimmer_partials, voice.shimmer)

  sizzle = BiquadFilterNode(context, type: :bandpass, frequency: 13.0 * pattern.hertz, q: 9)
  noise.connect(sizzle)
  sizzle.connect(voice.shimmer)
  voice
}

fn start_partials(
  context: AudioContext,
  pattern: Pattern,
  partials: [(F64, F64)],
  output: AudioNode,
) {
  for (multiple, volume) in partials {
    oscillator = OscillatorNode(context, frequency: multiple * pattern.hertz)
    oscillator.connect(volume_into(context, output, volume))
    oscillator.start()
  }
}

fn start_noise(context: AudioContext) -> AudioNode {
  var dice = random.new(1)
  samples = List.filled_by(96_000, _ => F32(2.0 * dice.float() - 1.0))
  buffer = context.create_buffer(1, samples.size, context.sample_rate)
  buffer.copy_to_channel(samples, 0)
  source = AudioBufferSourceNode(context, buffer: buffer)
  source.loop = true
  source.start()
  source
}

fn volume_into(context: AudioContext, output: AudioNode, volume: F64) -> GainNode {
  node = GainNode(context, gain: volume)
  node.connect(output)
  node
}
