// Where the two scrapers are held.
import math { pi }
import ./grid { Axis }
import ./layout { Point, blend, cell, middle_of, size, surface }
import ./strokes { Stroke }

// The left hand works on the left of a column, and above a row.
pub table Hand | sign: Int {
  left         | -1
  right        | 1
}

// `at` is the middle of the cutting edge. At an angle of 0, the handle is below it.
pub data Blade { at: Point, angle: F64, length: F64, lift: F64 = 0.0 }

pub fn Blade.toward(self, other: Blade, share: F64) -> Blade {
  Blade {
    at: @at.toward(other.at, share),
    angle: blend(@angle, other.angle, share),
    length: blend(@length, other.length, share),
    lift: blend(@lift, other.lift, share),
  }
}

pub fn at_rest(hand: Hand) -> Blade {
  sign = F64(hand.sign)
  at = Point { x: size / 2.0 + sign * (size / 2.0 - 66.0), y: size - 66.0 }
  Blade { at, angle: -sign * pi / 4.0, length: 104.0 }
}

// Where a blade is when it has gone `share` of the way to the stroke's line.
pub fn in_stroke(hand: Hand, stroke: Stroke, share: F64) -> Blade {
  sign = F64(hand.sign)
  match stroke {
    :chop(line) => held(
      hand,
      line.axis,
      middle_of(line.index),
      size / 2.0 + sign * surface / 4.0,
      surface / 2.0 - 10.0,
    )
    :sweep(line, reach) => {
      room = (line.shifted(hand.sign * reach).index - line.index).abs()
      lines_away = min(F64(room), F64(reach) * (1.0 - share))
      across = middle_of(line.index) + sign * cell * (lines_away + 0.5)
      held(hand, line.axis, across, size / 2.0, surface - 10.0)
    }
  }
}

fn held(hand: Hand, axis: Axis, across: F64, along: F64, length: F64) -> Blade {
  Blade { at: Point.on(axis, across, along), angle: quarter_turns(hand, axis) * pi / 2.0, length }
}

table quarter_turns(hand: Hand, axis: Axis) -> F64 {
  :left  | :row    => 2.0
  :left  | :column => 1.0
  :right | :row    => 0.0
  :right | :column => -1.0
}
