// Paints the scrapers, and where they're aimed.
import browser
import ../blades { Blade }
import ../griddle { Griddle }
import ../layout { Point, cell, middle_of, rim, size }
import ../preview
import ../strokes { Stroke }
import ./brush { Pen }
import ./morsels

const depth = 44.0

pub fn paint_blade(pen: Pen, blade: Blade) {
  half = blade.length / 2.0
  (left, right) = (Point { x: -half, y: 0.0 }, Point { x: half, y: 0.0 })
  pen.save()
  pen.translate(blade.at.x, blade.at.y)
  pen.rotate(blade.angle)

  begin_plate(pen, half + 3.0, depth + 6.0)
  brush.fill(pen, "rgb(0 0 0 / 0.3)")
  pen.translate(0, 22.0 * blade.lift)
  pen.scale(1.0 + 0.08 * blade.lift, 1.0 + 0.2 * blade.lift)

  begin_plate(pen, half, depth)
  brush.fill_shaded(pen, left, Point { x: half, y: half }, [
    "#8d979f", "#e9eef1", "#9aa4ac", "#d3dade", "#7d878f",
  ])
  brush.outline(pen, 1.0, "#4b5359")
  brush.segment(pen, left, right, 3.0, "#ffffff")

  grip = min(half * 0.62, 70.0)
  brush.begin_box(pen, -grip, depth - 9.0, 2.0 * grip, 21.0, 9.0)
  brush.fill_shaded(pen, Point { x: 0.0, y: depth - 9.0 }, Point { x: 0.0, y: depth + 12.0 }, [
    "#8a4f24", "#c98646", "#5c3014",
  ])
  brush.outline(pen, 1.0, "#341a09")
  for x in [-grip * 0.6, grip * 0.6] {
    brush.disc(pen, Point { x, y: depth + 1.5 }, 2.5, "#f3d9a0")
  }

  pen.restore()
}

fn begin_plate(pen: Pen, half: F64, back: F64) {
  pen.begin_path()
  pen.move_to(-half, 0)
  pen.line_to(half, 0)
  pen.quadratic_curve_to(half, back, half * 0.5, back)
  pen.line_to(-half * 0.5, back)
  pen.quadratic_curve_to(-half, back, -half, 0)
}

// Lights up the lines that the stroke will touch.
pub fn paint_reach(pen: Pen, stroke: Stroke) {
  (first, last) = stroke.span()
  line = stroke.line()
  for (from, to) in [(first.index, last.index), (line.index, line.index)] {
    near = Point.on(line.axis, middle_of(from) - cell / 2.0, rim)
    far = Point.on(line.axis, middle_of(to) + cell / 2.0, size - rim)
    brush.begin_box(pen, near.x, near.y, far.x - near.x, far.y - near.y, 9.0)
    brush.fill(pen, "rgb(255 205 110 / 0.08)")
  }

  brush.outline(pen, 2.0, "rgb(255 193 69 / 0.7)")
}

// Shows faintly where the pieces that move will land.
pub fn paint_landings(pen: Pen, griddle: Griddle, stroke: Stroke) {
  pen.global_alpha = 0.4
  for pose in preview.landings(griddle, stroke) { morsels.paint(pen, pose) }
  pen.global_alpha = 1
}
