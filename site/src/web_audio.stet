// Makes the sounds of steel and drum with Web Audio.
import browser
import ./layout { scatter }
import ./rhythm { Hit }
import ./sound { Cue, Loudspeaker }

data Speaker { context: AudioContext, input: AudioNode, noise: AudioBuffer }

// A browser allows sound only after a click or a key press, so this is made for the first hit.
var opened: Speaker? = none

pub data WebAudio {}

pub WebAudio is Loudspeaker {
  fn wake(self) -> Loudspeaker.wake { await resume() }

  fn play(self, cues: [Cue], bar_seconds: F64) { schedule(cues, bar_seconds) }
}

fn resume() -> Loudspeaker.wake {
  if @opened is none and window.supports("AudioContext") { @opened = open_speaker() }
  speaker = @opened else return :asleep
  if speaker.context.state != :running {
    await speaker.context.resume() catch _ { return :asleep }
  }

  :awake
}

fn schedule(cues: [Cue], bar_seconds: F64) {
  speaker = @opened else panic("the loudspeaker is only played once it has woken")
  for cue in cues {
    time = speaker.context.current_time + cue.delay
    match cue.hit.voice {
      :clang => clang(speaker, cue.hit, time)
      :scrape => scrape(speaker, cue.hit, time, bar_seconds * 0.42)
      :drum => drum(speaker, cue.hit, time)
    }
  }
}

fn open_speaker() -> Speaker {
  context = AudioContext()
  limiter = DynamicsCompressorNode(context)
  limiter.connect(context.destination)
  samples = 24_000
  noise = AudioBuffer(length: samples, sample_rate: 48_000)
  noise.copy_to_channel(List.filled_by(samples, i => F32(scatter(i) * 2.0 - 1.0)), 0)
  Speaker { context, input: limiter, noise }
}

// A volume that swells for `rise` seconds, and has died away after `length`.
fn envelope(speaker: Speaker, peak: F64, time: F64, length: F64, rise: F64 = 0.002) -> GainNode {
  volume = GainNode(speaker.context, gain: 0.0)
  volume.gain.set_value_at_time(0.0, time)
  volume.gain.linear_ramp_to_value_at_time(peak, time + rise)
  volume.gain.exponential_ramp_to_value_at_time(0.0005, time + length)
  volume.connect(speaker.input)
  volume
}

fn ring(speaker: Speaker, pitch: F64, peak: F64, time: F64, length: F64) -> OscillatorNode {
  tone = OscillatorNode(speaker.context, frequency: pitch)
  tone.connect(envelope(speaker, peak, time, length))
  tone.start(time)
  tone.stop(time + length)
  tone
}

fn hiss(speaker: Speaker, pitch: F64, volume: GainNode, time: F64) -> BiquadFilterNode {
  source = AudioBufferSourceNode(speaker.context, buffer: speaker.noise)
  filter = BiquadFilterNode(speaker.context, type: :bandpass, frequency: pitch, q: 2.0)
  source.connect(filter)
  filter.connect(volume)
  source.start(time)
  filter
}

// A steel plate's overtones aren't whole multiples of its note, and the high ones die first.
fn clang(speaker: Speaker, hit: Hit, time: F64) {
  for ratio in [1.0, 2.76, 4.07, 5.4, 8.93] {
    _ = ring(speaker, hit.pitch * ratio, 0.14 * hit.force / ratio.sqrt(), time, 0.45 / ratio.sqrt())
  }

  _ = hiss(speaker, 4500.0, envelope(speaker, 0.6 * hit.force, time, 0.05), time)
}

fn scrape(speaker: Speaker, hit: Hit, time: F64, length: F64) {
  volume = envelope(speaker, 0.4 * hit.force, time, length + 0.08, rise: length * 0.8)
  filter = hiss(speaker, hit.pitch * 3.0, volume, time)
  filter.frequency.set_value_at_time(hit.pitch * 3.0, time)
  filter.frequency.exponential_ramp_to_value_at_time(hit.pitch * 9.0, time + length)
}

fn drum(speaker: Speaker, hit: Hit, time: F64) {
  skin = ring(speaker, hit.pitch, 0.6 * hit.force, time, 0.3)
  skin.frequency.set_value_at_time(hit.pitch * 1.8, time)
  skin.frequency.exponential_ramp_to_value_at_time(hit.pitch, time + 0.05)
}
