// Paints one whole frame.
import browser
import ../griddle { Griddle }
import ../layout { arrange, size }
import ./brush { Pen }
import ./iron
import ./morsels

pub data Scene { griddle: Griddle, seconds: F64 }

pub fn paint(pen: Pen, scene: Scene) {
  scale = F64(pen.canvas.width) / size
  pen.reset()
  pen.scale(scale, scale)
  pen.line_cap = :round
  pen.line_join = :round

  iron.paint(pen, scene.griddle.flame, scene.seconds)
  iron.paint_marks(pen, none)
  poses = arrange(scene.griddle.pieces)
  for pose in poses { morsels.paint(pen, pose) }
  for pose in poses { morsels.paint_tag(pen, pose) }
}
