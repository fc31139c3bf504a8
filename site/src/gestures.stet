// Works out which stroke a hand means.
import ./grid { Axis, Index, Line, side }
import ./layout { Point, cell, rim, size }
import ./strokes { Stroke }

fn is_on_iron(coordinate: F64) -> Bool { rim <= coordinate < size - rim }

fn is_on_griddle(point: Point) -> Bool { 0.0 <= point.x <= size and 0.0 <= point.y <= size }

fn is_on_square(point: Point) -> Bool { is_on_iron(point.x) and is_on_iron(point.y) }

fn nearest_line(point: Point, axis: Axis) -> Line {
  Line { axis, index: ((point.across(axis) - rim) / cell).floor().to_int_clamped(0, side - 1) }
}

// Pointing at the rim aims a chop along the line that ends there.
pub fn chop_at(point: Point) -> Stroke? {
  if not is_on_griddle(point) { return none }
  match (is_on_iron(point.x), is_on_iron(point.y)) {
    (true, false) => Stroke.chop(nearest_line(point, :column))
    (false, true) => Stroke.chop(nearest_line(point, :row))
    else => none
  }
}

// A tap on the rim chops, and so does a slash from one end of a line to the other. Any other drag
// carries one blade of a sweep, from where it starts to where the blades meet.
pub fn stroke_between(from: Point, to: Point) -> Stroke? {
  if not is_on_griddle(to) { return none }
  if not is_on_square(from) and not is_on_square(to) {
    return if chop_at(from) == chop_at(to) { chop_at(to) } else { none }
  }

  axis: Axis = if (to.x - from.x).abs() >= (to.y - from.y).abs() { :column } else { :row }
  line = nearest_line(to, axis)
  reach = (line.index - nearest_line(from, axis).index).abs()

  // A tap that wobbles over the edge of a square isn't a sweep.
  is_wobble = (to.across(axis) - from.across(axis)).abs() < cell / 4.0
  if reach == 0 or is_wobble { none } else { strokes.with_reach(line, reach) }
}
