// What an aimed stroke would do, to be shown before it's played.
import ./griddle { Griddle }
import ./layout { Pose, arrange }
import ./strokes { Stroke }

// The pieces that the stroke would move or halve, each in the place where it would land. A piece is
// compared with the one that it came from, since it may land on another that's just like it.
pub fn landings(griddle: Griddle, stroke: Stroke) -> List<Pose> {
  sources = griddle.pieces.flat_map(piece => List.filled(piece.struck(stroke).size, piece))
  var changed = List<Pose>()
  for i, pose in arrange(griddle.pieces.flat_map(piece => piece.struck(stroke))) {
    if pose.piece != sources[i] { changed.push(pose) }
  }

  changed
}
