// A finished game as a piece of music: a bar to count in, and then a bar for each stroke.
import ./griddle { Griddle }
import ./rhythm { Hit }
import ./strokes { Stroke }
import ./swing { Swing }

pub const bar_seconds = 0.9

// Sounds are handed to the browser this many bars early, so that a late frame can't bend the beat.
const lead = 0.125

// `position` is in bars, and the first stroke begins at 0.
pub data Replay { start: Griddle, played: List<Stroke>, position: F64 = -1.0 - lead }

pub fn Replay.bar(self) -> Int { @position.floor().to_int_clamped(-1, @played.size) }

// The first stroke is held ready through the count-in. This is none once the last is over.
pub fn Replay.swing(self) -> Swing? {
  bar = max(@bar(), 0)
  stroke = try @played.get(bar)
  Swing {
    before: @start.after_all(@played[..bar]),
    stroke,
    progress: max(@position - F64(bar), 0.0),
  }
}

// The hits that fall due as the replay moves on to a later position.
pub fn Replay.hits_until(self, later: F64) -> List<Hit> {
  rhythm.between(@played, @position + lead, later + lead)
}
