// The two things that a cook can do with the blades.
import ./grid { Line, side }

// How many lines away from their meeting place the blades start. The rim stops a blade short.
pub type Reach = Int where 1 <= it < side

pub type Stroke = chop(line: Line) | sweep(line: Line, reach: Reach)

// The line that's chopped, or that the blades meet on.
pub fn Stroke.line(self) -> Line {
  match self {
    :chop(line) | :sweep(line, _) => line
  }
}

// A chop reaches no further than its own line.
pub fn Stroke.reach(self) -> Int {
  if self is :sweep(_, reach) { reach } else { 0 }
}

// The first and the last line that the blades touch.
pub fn Stroke.span(self) -> (Line, Line) { (@line().shifted(-@reach()), @line().shifted(@reach())) }

pub fn Stroke.describe(self) -> Text {
  (first, last) = @span()
  match self {
    :chop(line) => "Chop {line.name()}"
    :sweep(line, _) => "Sweep {line.axis.name}s {first.mark()}–{last.mark()} onto {line.mark()}"
  }
}

// The reach that puts both blades at the rim. Any more would sweep nothing else.
pub fn widest_reach(line: Line) -> Int { max(line.index, side - 1 - line.index) }

// A sweep that's as near to this reach as fits, or a chop if the blades aren't apart at all.
pub fn with_reach(line: Line, reach: Int) -> Stroke {
  // The page makes its strokes here, so links, hints and the search for a par know of them all.
  claim all.has(result)

  if Reach.of(min(reach, widest_reach(line))) is some(fitted) {
    :sweep(line, fitted)
  } else {
    :chop(line)
  }
}

// Every stroke that can be played.
pub const all: List<Stroke> = grid.lines.flat_map(
  line => List.filled_by(widest_reach(line) + 1, reach => with_reach(line, reach))
)
