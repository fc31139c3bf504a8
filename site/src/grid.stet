// The griddle's squares and lines, and which of the squares are hot.

pub const side = 5
pub const middle = 2

pub type Index = Int where 0 <= it < side
pub type Axis = row | column
pub data Square { column: Index, row: Index }
pub data Line { axis: Axis, index: Index }

const column_names = ["A", "B", "C", "D", "E"]

// Squares are named as on a map, from A1 at the top left to E5 at the bottom right.
pub fn Square.name(self) -> Text { "{column_names[@column]}{@row + 1}" }

// The letter or the number that's on the rim at each end of the line.
pub fn Line.mark(self) -> Text {
  if @axis == :row { "{@index + 1}" } else { column_names[@index] }
}

pub fn Line.name(self) -> Text { "{@axis.name} {@mark()}" }

// Every square, in reading order.
pub const squares: List<Square> =
  List.filled_by(side * side, i => Square { column: i % side, row: i / side })

pub const lines: List<Line> =
  Axis.all.flat_map(axis => List.filled_by(side, index => Line { axis, index }))

// Which row, or which column, the square is in.
pub fn Square.index(self, axis: Axis) -> Index {
  claim if axis == :row { result == @row }
  claim if axis == :column { result == @column }

  if axis == :row { @row } else { @column }
}

// The square that's reached by sliding straight across to a line.
pub fn Square.moved_to(self, line: Line) -> Square {
  if line.axis == :row {
    Square { ..self, row: line.index }
  } else {
    Square { ..self, column: line.index }
  }
}

pub fn Line.distance_to(self, square: Square) -> Int { (square.index(@axis) - @index).abs() }

// The parallel line that's `steps` away, or the last one before the rim.
pub fn Line.shifted(self, steps: Int) -> Line {
  Line { ..self, index: (@index + steps).clamp(0, side - 1) }
}

// A low flame heats the center square, a medium one a cross of five, and a high one all nine.
pub type Flame = low | medium | high

pub fn Flame.heats(self, square: Square) -> Bool {
  spec is_inner = 1 <= square.column <= 3 and 1 <= square.row <= 3
  claim result == match self {
    :low => square.column == 2 and square.row == 2
    :medium => is_inner and (square.column == 2 or square.row == 2)
    :high => is_inner
  }

  across = (square.column - middle).abs()
  down = (square.row - middle).abs()
  match self {
    :low => across + down == 0
    :medium => across + down <= 1
    :high => max(across, down) <= 1
  }
}
