// Paints what rises from the griddle: steam, smoke and sparks.
import browser
import math { tau }
import ../layout { Point, Pose, middle_of, rim, scatter, surface }
import ../swing { Swing, impact }
import ./brush { Pen }

pub fn paint_steam(pen: Pen, sources: [Pose], seconds: F64) {
  for i, pose in sources {
    (tint, strength) = if pose.piece.doneness() == :burned {
      ("70 66 64", 0.8)
    } else {
      ("255 250 240", 0.26)
    }

    for puff in 0..3 {
      time = seconds * 0.4 + scatter(i) + F64(puff) / 3.0
      age = time - time.floor()
      at = Point {
        x: pose.at.x + 14.0 * (age * 5.0 + F64(i + puff * 2)).sin(),
        y: pose.at.y - 8.0 - 70.0 * age,
      }

      radius = 10.0 + 22.0 * age
      pen.begin_path()
      pen.arc(at.x, at.y, radius, 0, tau)
      brush.fill_glow(
        pen,
        at,
        radius,
        "rgb({tint} / {strength * pose.steam * 4.0 * age * (1.0 - age)})",
        "rgb({tint} / 0)",
      )
    }
  }
}

pub fn paint_sparks(pen: Pen, swung: Swing) {
  age = (swung.progress - impact) / 0.4
  if age <= 0.0 or age >= 1.0 { return }
  line = swung.stroke.line()
  for i in 0..36 {
    from = Point.on(line.axis, middle_of(line.index), rim + surface * scatter(i))
    angle = tau * scatter(i + 50)
    flown = (30.0 + 70.0 * scatter(i + 100)) * age.sqrt()
    brush.segment(
      pen,
      from.stepped(angle, flown * 0.75),
      from.stepped(angle, flown),
      2.5,
      "rgb(255 215 120 / {1.0 - age})",
    )
  }
}
