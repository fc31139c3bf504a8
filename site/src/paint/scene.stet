// Paints one whole frame.
import browser
import ../blades { Blade }
import ../griddle { Griddle }
import ../layout { arrange, size }
import ../strokes { Stroke }
import ../swing { Swing }
import ./air
import ./brush { Pen }
import ./iron
import ./morsels
import ./plates { Service }
import ./steel

// While there's a swing, it's drawn in place of the griddle's pieces.
pub data Scene {
  griddle: Griddle,
  swing: Swing?,
  aim: Stroke?,
  blades: List<Blade>,
  service: Service?,
  seconds: F64,
}

pub fn paint(pen: Pen, scene: Scene) {
  scale = F64(pen.canvas.width) / size
  pen.reset()
  pen.scale(scale, scale)
  pen.line_cap = :round
  pen.line_join = :round

  iron.paint(pen, scene.griddle.flame, scene.seconds)
  iron.paint_marks(pen, scene.aim?.line())
  paint_cooking(pen, scene)
  if scene.service is some(service) { plates.paint(pen, service, scene.seconds) }

  // Blades that are only being aimed let the food under them show.
  pen.global_alpha = if scene.aim is none { 1.0 } else { 0.6 }
  for blade in scene.blades { steel.paint_blade(pen, blade) }
  if scene.swing is some(swung) { air.paint_sparks(pen, swung) }
}

fn paint_cooking(pen: Pen, scene: Scene) {
  // The preview is of the stroke that's aimed, on the griddle as it is now.
  claim before steel.paint_landings(_, griddle, stroke) {
    griddle == scene.griddle and scene.aim == stroke
  }

  if scene.aim is some(stroke) {
    steel.paint_reach(pen, stroke)
    steel.paint_landings(pen, scene.griddle, stroke)
  }

  poses = scene.swing?.poses() else arrange(scene.griddle.pieces)
  for pose in poses { morsels.paint(pen, pose) }
  air.paint_steam(
    pen,
    poses.filter(pose => scene.griddle.flame.heats(pose.piece.square)),
    scene.seconds,
  )
  for pose in poses.filter(pose => pose.tag_scale > 0.0) { morsels.paint_tag(pen, pose) }
}
