// Paints the bare griddle: its steel rim, its iron and its hot squares.
import browser
import ../grid { Flame, Line, lines, squares }
import ../layout { Point, cell, center, center_of, middle_of, origin, rim, scatter, size, surface }
import ./brush { Pen }

pub fn paint(pen: Pen, flame: Flame, seconds: F64) {
  brush.begin_box(pen, 1.0, 1.0, size - 2.0, size - 2.0, 34.0)
  brush.fill_shaded(pen, origin, Point { x: size, y: size }, [
    "#6b6560", "#3d3936", "#57514c", "#2f2b29",
  ])
  brush.outline(pen, 2.0, "#857d75")

  brush.begin_box(pen, rim - 5.0, rim - 5.0, surface + 10.0, surface + 10.0, 14.0)
  brush.fill_glow(pen, center, surface * 0.62, "#47271a", "#1b1a1c")
  brush.outline(pen, 3.0, "#0d0c0c")

  for i, square in squares {
    at = center_of(square)
    brush.begin_box(
      pen,
      at.x - cell / 2.0 + 2.0,
      at.y - cell / 2.0 + 2.0,
      cell - 4.0,
      cell - 4.0,
      9.0,
    )
    if flame.heats(square) {
      flicker = 0.8 + 0.07 * (seconds * 2.3 + F64(i) * 1.7).sin()
      brush.fill_glow(pen, at, cell * 0.72, "rgb(214 72 22 / {flicker})", "rgb(120 26 12 / 0.75)")
      brush.outline(pen, 1.5, "rgb(255 140 60 / 0.55)")
    } else {
      brush.outline(pen, 1.5, "rgb(255 255 255 / 0.08)")
    }
  }

  paint_scratches(pen)
}

fn paint_scratches(pen: Pen) {
  pen.begin_path()
  for i in 0..110 {
    room = surface - 100.0
    from = Point { x: rim + 50.0 + room * scatter(i), y: rim + 50.0 + room * scatter(i + 200) }
    to = from.stepped(F64(i % 4) * 1.57 + scatter(i + 400) * 0.3, 12.0 + 36.0 * scatter(i + 600))
    pen.move_to(from.x, from.y)
    pen.line_to(to.x, to.y)
  }

  brush.outline(pen, 1.0, "rgb(255 235 215 / 0.06)")
}

// Each line has its letter or number at both ends.
pub fn paint_marks(pen: Pen, lit: Line?) {
  for line in lines {
    across = middle_of(line.index)
    for end in [rim / 2.0 - 2.0, size - rim / 2.0 + 2.0] {
      at = if line.axis == :row { Point { x: end, y: across } } else { Point { x: across, y: end } }
      (face, ink) = if lit == line { ("#ffc145", "#2a1a05") } else { ("#23201e", "#f1e4d0") }
      brush.disc(pen, at, 21.0, face)
      brush.outline(pen, 1.5, "#948a80")
      brush.label(pen, line.mark(), at, 22.0, ink)
    }
  }
}
