// Makes the game's sounds on the spot, with Web Audio. Each engine is heard in its own ear.
import browser
import random
import ./sound { Cue, Speaker }

data Voice { notes: List<F64>, seconds: F64, wave: OscillatorType, loudness: F64 }

table voice_of(cue: Cue) -> Voice {
  :hook  => Voice { notes: [330.0, 494.0], seconds: 0.12, wave: :square, loudness: 0.04 }
  :drop  => Voice { notes: [294.0, 196.0], seconds: 0.2, wave: :triangle, loudness: 0.15 }
  :land  => Voice { notes: [110.0, 165.0], seconds: 0.3, wave: :triangle, loudness: 0.25 }
  :wreck => Voice { notes: [98.0, 69.0, 49.0], seconds: 0.7, wave: :sawtooth, loudness: 0.16 }
  :home  => Voice { notes: [392.0, 587.0, 784.0], seconds: 0.9, wave: :triangle, loudness: 0.13 }
}

data Mixer { context: AudioContext, left: GainNode, right: GainNode }

var mixer: Mixer? = none

pub data Synth {}

pub Synth is Speaker {
  fn wake(self) { open_mixer() }
  fn roar(self, left: F64, right: F64) { set_volumes(left, right) }
  fn play(self, cue: Cue) { sing(voice_of(cue)) }
}

fn open_mixer() {
  if @mixer is not none or not window.supports("AudioContext") { return }
  context = AudioContext()
  @mixer = Mixer {
    context,
    left: engine(context, -0.7, seed: 1),
    right: engine(context, 0.7, seed: 2),
  }
}

// An endless low roar, which is silent until its gain is turned up.
fn engine(context: AudioContext, pan: F64, seed: Int) -> GainNode {
  var rng = random.new(seed)
  buffer = context.create_buffer(1, 44_100, 22_050)
  buffer.copy_to_channel(List.filled_by(44_100, _ => F32(rng.float() * 2.0 - 1.0)), 0)
  hiss = AudioBufferSourceNode(context, buffer: buffer)
  hiss.loop = true
  muffler = BiquadFilterNode(context, type: :lowpass, frequency: 320.0)
  volume = GainNode(context, gain: 0.0)
  panner = StereoPannerNode(context, pan: pan)
  hiss.connect(muffler)
  muffler.connect(volume)
  volume.connect(panner)
  panner.connect(context.destination)
  hiss.start()
  volume
}

fn set_volumes(left: F64, right: F64) {
  output = @mixer else return
  output.left.gain.set_target_at_time(left * 0.5, output.context.current_time, 0.05)
  output.right.gain.set_target_at_time(right * 0.5, output.context.current_time, 0.05)
}

fn sing(voice: Voice) {
  context = @mixer?.context else return
  for i, note in voice.notes {
    start = context.current_time + F64(i) * 0.08
    tone = OscillatorNode(context, frequency: note, type: voice.wave)
    volume = GainNode(context)
    volume.gain.set_value_at_time(voice.loudness, start)
    volume.gain.exponential_ramp_to_value_at_time(0.001, start + voice.seconds)
    tone.connect(volume)
    volume.connect(context.destination)
    tone.start(start)
    tone.stop(start + voice.seconds)
  }
}
