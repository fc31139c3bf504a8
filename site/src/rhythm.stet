// What the strokes sound like. A bar has six pulses, as in baila, Sri Lanka's dance music.
import ./strokes { Stroke }

pub type Voice = clang | scrape | drum

// `at` is in bars, `pitch` is in hertz, and `force` goes up to 1.
pub data Hit { at: F64, voice: Voice, pitch: F64, force: F64 }

// Each line rings at a note of a pentatonic scale, so any game makes a tune.
const notes = [440.0, 523.25, 587.33, 659.25, 783.99]

fn hit(pulse: F64, voice: Voice, pitch: F64, force: F64) -> Hit {
  Hit { at: pulse / 6.0, voice, pitch, force }
}

// The loudest hit is halfway through the bar, where the blades are seen to land.
pub fn of_stroke(stroke: Stroke) -> List<Hit> {
  line = stroke.line()
  note = notes[line.index] * (if line.axis == :row { 0.75 } else { 1.0 })
  landing = hit(3.0, :clang, note, 1.0)
  match stroke {
    :chop(_) => [hit(1.0, :clang, note * 1.5, 0.5), hit(2.0, :clang, note * 2.0, 0.6), landing]
    :sweep(_, _) => [hit(0.5, :scrape, note, 0.8), landing]
  }
}

const drums: List<Hit> = [
  hit(0.0, :drum, 80.0, 1.0),
  hit(2.0, :drum, 190.0, 0.5),
  hit(3.0, :drum, 190.0, 0.4),
  hit(4.0, :drum, 95.0, 0.8),
]

// A kottu cook keeps the blades chattering between strokes.
const chatter: List<Hit> = [
  hit(4.0, :clang, 1174.66, 0.25),
  hit(4.5, :clang, 880.0, 0.2),
  hit(5.0, :clang, 1174.66, 0.35),
]

// One bar of a replay. The count-in, which is bar -1, has no stroke.
fn of_bar(played: [Stroke], bar: Int) -> List<Hit> {
  hits = if bar < 0 { drums } else { drums + of_stroke(played[bar]) + chatter }
  hits.map(one => Hit { ..one, at: one.at + F64(bar) })
}

// The hits of a replay from one position up to, but not including, another.
pub fn between(played: [Stroke], from: F64, to: F64) -> List<Hit> {
  var found = List<Hit>()
  for bar in -1..played.size {
    found.append(of_bar(played, bar).filter(one => from <= one.at < to))
  }

  found
}
