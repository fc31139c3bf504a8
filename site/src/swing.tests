import ./grid
import ./orders { twelve }

fn is_near(one: Pose, other: Pose) -> Bool {
  one.piece == other.piece and (one.at.x - other.at.x).hypot(one.at.y - other.at.y) < 0.001
}

test "a swing starts from the griddle as it was, and ends on the griddle that the rules give" {
  before = twelve[11].start.after_all(twelve[11].recipe[..3])
  stroke = strokes.all[each(0..strokes.all.size)]
  first = Swing { before, stroke }.poses()
  expect first.all(pose => arrange(before.pieces).any(source => is_near(pose, source)))

  last = Swing { before, stroke, progress: 1.0 }.poses()
  for i, target in arrange(before.after(stroke).pieces) { expect is_near(last[i], target) }
}

test "a sweep's blades start outside the lines that it takes, and stop at the rim" {
  swing = Swing {
    before: twelve[0].start,
    stroke: :sweep(grid.Line { axis: :column, index: 1 }, 2),
  }

  expect Hand.all.map(hand => swing.blade(hand).at.x) == [64.0, 544.0]
  expect Hand.all.map(hand => Swing { ..swing, progress: 1.0 }.blade(hand).at.x) == [184.0, 304.0]
}
