// Whether the sound is on, and when each hit is heard.
import storage
import ./rhythm { Hit }

// `delay` is how many seconds from now the hit is due.
pub data Cue { hit: Hit, delay: F64 }

// This is a port so that a test can listen in the browser's place.
pub port Loudspeaker {
  // A browser's sound may start asleep, and a phone puts it to sleep for a call.
  wake() within 250ms -> awake | asleep

  play(cues: [Cue], bar_seconds: F64)
}

live setting = storage.slot("sound", true)
pub live is_on = @setting.value

pub fn toggle() { @setting.set(not @is_on) }

// Plays the hits at their times, given that the music is now at `position`, in bars. They're
// dropped if the loudspeaker doesn't wake in time.
pub action play(hits: List<Hit>, position: F64, bar_seconds: F64) {
  overlap if running

  claim before Loudspeaker.play { @is_on }

  // A sleeping loudspeaker would save up all that it was given, and play it at once when it woke.
  claim before Loudspeaker.play { last Loudspeaker.wake returned :awake }

  if not @is_on or hits.is_empty() { return }
  asked_at = Clock.monotonic()
  answer = await Loudspeaker.wake()
  if answer is not :awake or not @is_on { return }

  // The music has moved on while the loudspeaker woke.
  now = position + (Clock.monotonic() - asked_at).float_seconds() / bar_seconds
  cues = hits.map(hit => Cue { hit, delay: max(hit.at - now, 0.0) * bar_seconds })
  Loudspeaker.play(cues, bar_seconds)
}
