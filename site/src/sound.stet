// The grinding and the knocks, which are both made from filtered noise.
import browser
import random
import ./rules/knocks { Knock }
import ./rules/pull { Grip }

const sample_rate = 22_050

data Speaker { context: AudioContext, noise: AudioBuffer }

pub var is_on = false

// A browser allows sound only after a click, so this is made when sound is first turned on.
var speaker: Speaker? = none

pub fn toggle() {
  @is_on = not @is_on
  if @speaker is none and window.supports("AudioContext") {
    @speaker = Speaker { context: AudioContext(), noise: second_of_noise() }
  }
}

// Small bricks ring higher.
pub fn knock(it: Knock) {
  play(pitch: 2600.0 / it.mass.sqrt(), sharpness: 14.0, volume: 1.2 * it.hardness, seconds: 0.12)
  play(pitch: 140.0, sharpness: 1.0, volume: 1.5 * it.hardness, seconds: 0.25)
}

// One grain of a scrape, which is deeper and louder the harder the brick is gripped.
pub fn grind(grip: Grip) {
  strain = min(F64(grip) / 60_000.0, 1.0)
  play(
    pitch: 1100.0 - 950.0 * strain.sqrt(),
    sharpness: 1.5 + 5.0 * strain,
    volume: 0.08 + 1.5 * strain,
    seconds: 0.09,
  )
}

fn play(pitch: F64, sharpness: F64, volume: F64, seconds: F64) {
  if not @is_on { return }
  Speaker { context, noise } = @speaker else return
  now = context.current_time
  source = AudioBufferSourceNode(context, buffer: noise)
  filter = BiquadFilterNode(context, type: :bandpass, frequency: pitch, q: sharpness)
  envelope = GainNode(context)
  envelope.gain.set_value_at_time(volume, now)
  envelope.gain.exponential_ramp_to_value_at_time(0.001, now + seconds)
  source.connect(filter)
  filter.connect(envelope)
  envelope.connect(context.destination)
  source.start(now, F64(Random.below(700)) / 1000.0, duration: seconds)
}

fn second_of_noise() -> AudioBuffer {
  var rng = random.new(1)
  samples = List.filled_by(sample_rate, _ => F32(rng.float() * 2.0 - 1.0))
  noise = AudioBuffer(length: sample_rate, sample_rate: sample_rate)
  noise.copy_to_channel(samples, 0)
  noise
}
