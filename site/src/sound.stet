// Whether the sound is on, and when each hit is heard.
import storage
import ./rhythm { Hit }

// `delay` is how many seconds from now the hit is due.
pub data Cue { hit: Hit, delay: F64 }

// This is a port so that a test can listen in the browser's place.
pub port Loudspeaker {
  // A browser's sound may start asleep, and a phone puts it to sleep for a call.
  wake() within 250ms -> awake | asleep

  play(cues: [Cue], bar_seconds: F64)
}

live setting = storage.slot("sound", true)
pub live is_on = @setting.value

pub fn toggle() { @setting.set(not @is_on) }

// Plays the hits at their times, given that the music is now at `position`, in bars.
pub fn play(hits: [Hit], position: F64, bar_seconds: F64) {
  claim before Loudspeaker.play { old @is_on }

  // A sleeping loudspeaker would save up all that it was given, and play it at once when it woke.
  claim before Loudspeaker.play { last Loudspeaker.wake returned :awake }

  if not @is_on or hits.is_empty() { return }
  cues = hits.map(hit => Cue { hit, delay: max(hit.at - position, 0.0) * bar_seconds })
  wake()
  Loudspeaker.play(cues, bar_seconds)
}

action wake() {
  overlap if running

  _ = await Loudspeaker.wake()
}
