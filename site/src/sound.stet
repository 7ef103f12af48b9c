// The game's sounds, which are all made on the spot.
import browser
import random
import ./shift { Event }

pub port Speaker {
  // A browser allows sound only after a click or a key press, so call this from a handler.
  wake()
  set_steam(open_ears: Int, is_whistling: Bool)
  play(event: Event)
}

type Mixer { context: AudioContext, hiss: GainNode, whistle: GainNode }

var mixer: Mixer? = none

pub data WebAudio {}

pub WebAudio is Speaker {
  fn wake(self) {
    if sound.mixer is not none or not window.supports("AudioContext") { return }
    context = AudioContext()
    sound.mixer = Mixer { context, hiss: start_hiss(context), whistle: start_whistle(context) }
  }

  fn set_steam(self, open_ears: Int, is_whistling: Bool) {
    output = sound.mixer else return
    now = output.context.current_time
    output.hiss.gain.set_target_at_time(0.07 * F64(open_ears), now, 0.03)
    output.whistle.gain.set_target_at_time(if is_whistling { 0.006 } else { 0.0 }, now, 0.15)
  }

  fn play(self, event: Event) {
    output = sound.mixer else return
    for i, frequency in tune(event) { play_note(output.context, frequency, 0.1 * F64(i)) }
  }
}

fn start_hiss(context: AudioContext) -> GainNode {
  var rng = random.new(1)
  samples = List.filled_by(44100, _ => F32(rng.float() * 2.0 - 1.0))
  buffer = context.create_buffer(1, samples.size, 44100)
  buffer.copy_to_channel(samples, 0)
  noise = AudioBufferSourceNode(context, buffer: buffer, loop_value: true)
  filter = BiquadFilterNode(context, type: :bandpass, frequency: 2400.0)
  volume = silent_output(context)
  noise.connect(filter)
  filter.connect(volume)
  noise.start()
  volume
}

fn start_whistle(context: AudioContext) -> GainNode {
  volume = silent_output(context)

  // Two notes that nearly agree warble like a kettle.
  for frequency in [1320.0, 1327.0] {
    tone = OscillatorNode(context, frequency: frequency)
    tone.connect(volume)
    tone.start()
  }

  volume
}

fn silent_output(context: AudioContext) -> GainNode {
  volume = GainNode(context, gain: 0.0)
  volume.connect(context.destination)
  volume
}

// The notes for each event, in hertz.
table tune(event: Event) -> List<F64> {
  :nothing     => []
  :bumped      => [147.0]
  :landed      => [196.0]
  :repaired(_) => [659.0, 784.0, 1047.0]
  :crashed     => [165.0, 123.0, 82.0]
  :boiled_over => [880.0, 831.0, 784.0, 740.0, 370.0]
  :served      => [523.0, 659.0, 784.0, 1047.0, 784.0, 1047.0, 1319.0]
}

fn play_note(context: AudioContext, frequency: F64, delay_seconds: F64) {
  start = context.current_time + delay_seconds
  tone = OscillatorNode(context, frequency: frequency, type: :triangle)
  volume = silent_output(context)
  volume.gain.set_value_at_time(0.18, start)
  volume.gain.exponential_ramp_to_value_at_time(0.001, start + 0.4)
  tone.connect(volume)
  tone.start(start)
  tone.stop(start + 0.4)
}
