// A stroke while it's being played. The blades land halfway through it.
import math { pi }
import ./blades { Blade, Hand }
import ./griddle { Griddle }
import ./layout { Pose, arrange, ease }
import ./pieces { Piece }
import ./strokes { Stroke }

// `progress` runs from 0 to 1.
pub data Swing { before: Griddle, stroke: Stroke, progress: F64 = 0.0 }

pub const impact = 0.5

pub fn Swing.blade(self, hand: Hand) -> Blade {
  blade = blades.in_stroke(hand, @stroke, ease(@progress, 0.08, impact))
  if @stroke is :sweep(_, _) or @progress >= impact { return blade }

  // The hands take turns, and both are down at the impact.
  bounce = (@progress / impact * 3.0 * pi).sin() * F64(hand.sign)
  Blade { ..blade, lift: max(bounce, 0.0) }
}

// Every piece that the stroke leaves, on its way from the piece that it came from.
pub fn Swing.poses(self) -> List<Pose> {
  sources =
    arrange(@before.pieces).flat_map(pose => List.filled(pose.piece.struck(@stroke).size, pose))
  targets = arrange(@before.after(@stroke).pieces)
  List.filled_by(targets.size, i => {
    pose = sources[i].toward(targets[i], @travel(sources[i].piece))
    if @progress < impact { pose } else { Pose { ..pose, piece: targets[i].piece } }
  })
}

// A swept piece waits for the blade to reach it, and a chopped one for the impact.
fn Swing.travel(self, piece: Piece) -> F64 {
  :sweep(line, reach) = @stroke else return ease(@progress, impact, 0.85)
  lines_left = F64(reach) * (1.0 - ease(@progress, 0.08, impact))
  max(0.0, 1.0 - lines_left / F64(max(line.distance_to(piece.square), 1)))
}
