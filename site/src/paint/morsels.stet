// Paints the food. Each ingredient is drawn round the origin with a radius of 1, and then scaled.
import browser
import math { tau }
import ../food { Doneness, Ingredient }
import ../layout { Point, Pose, origin, scatter }
import ../pieces { Piece }
import ./brush { Pen }

data Colors { body: Str, edge: Str, detail: Str }

table colors_of(ingredient: Ingredient, doneness: Doneness) -> (Str, Str, Str) {
  _       | :burned => ("#2b2420", "#0c0a09", "#57463c")
  :roti   | :raw    => ("#f3e7cc", "#cdbb94", "#e0cfa6")
  :roti   | :cooked => ("#ecbd6e", "#a86c2a", "#b06a28")
  :egg    | :raw    => ("#cdd3cf", "#a5b0ad", "#ff9d14")
  :egg    | :cooked => ("#fffaf0", "#d9a551", "#ffcb2e")
  :leek   | :raw    => ("#dff5c4", "#62b946", "#9bd873")
  :leek   | :cooked => ("#b9d167", "#3f7d24", "#6fa032")
  :carrot | :raw    => ("#ffa050", "#e07426", "#ffd0a0")
  :carrot | :cooked => ("#f57c16", "#9e4208", "#ffb23e")
  :chili  | :raw    => ("#f5433f", "#ffb0a0", "#5fb548")
  :chili  | :cooked => ("#c4141c", "#ff9a7a", "#6c8f2c")
}

pub fn paint(pen: Pen, pose: Pose) {
  (body, edge, detail) = colors_of(pose.piece.ingredient, pose.piece.doneness())
  colors = Colors { body, edge, detail }
  paint_shadow(pen, pose)
  pen.save()
  pen.translate(pose.at.x, pose.at.y)
  pen.rotate(pose.angle)
  pen.scale(pose.radius, pose.radius)
  match pose.piece.ingredient {
    :roti => paint_roti(pen, colors)
    :egg => paint_egg(pen, colors)
    :leek => paint_leek(pen, colors)
    :carrot => paint_carrot(pen, colors)
    :chili => paint_chili(pen, colors)
  }

  pen.restore()
}

// A strip of the piece, as it looks on a plate.
pub fn paint_shred(pen: Pen, pose: Pose) {
  (body, edge, detail) = colors_of(pose.piece.ingredient, pose.piece.doneness())
  (length, width) = shred_shape(pose.piece.ingredient)
  reach = pose.radius * length
  brush.segment(
    pen,
    pose.at.stepped(pose.angle, -reach),
    pose.at.stepped(pose.angle, reach),
    width + 2.0,
    edge,
  )
  brush.outline(pen, width, body)
  brush.disc(pen, pose.at.stepped(pose.angle, reach * 0.5), width * 0.28, detail)
}

table shred_shape(ingredient: Ingredient) -> (F64, F64) {
  :roti   => (1.2, 8.0)
  :egg    => (0.25, 14.0)
  :leek   => (0.5, 8.0)
  :carrot => (1.0, 4.5)
  :chili  => (0.5, 4.5)
}

fn paint_shadow(pen: Pen, pose: Pose) {
  at = pose.at.stepped(1.3, pose.radius * 0.15)
  pen.begin_path()
  pen.arc(at.x, at.y, pose.radius * 1.25, 0, tau)
  brush.fill_glow(pen, at, pose.radius * 1.25, "rgb(0 0 0 / 0.6)", "rgb(0 0 0 / 0)")
}

fn paint_roti(pen: Pen, colors: Colors) {
  for fold in [0.14, -0.14] {
    pen.rotate(fold)
    brush.begin_box(pen, -0.88, -0.74, 1.76, 1.48, 0.24)
    brush.fill(pen, colors.body)
    brush.outline(pen, 0.06, colors.edge)
  }

  for i in 0..11 {
    blister = origin.stepped(F64(i) * 2.4, 0.26 + 0.035 * F64(i))
    pen.begin_path()
    pen.ellipse(
      blister.x,
      blister.y,
      0.05 + 0.11 * scatter(i),
      0.05 + 0.03 * scatter(i + 20),
      F64(i),
      0,
      tau,
    )
    brush.fill(pen, colors.detail)
  }
}

fn paint_egg(pen: Pen, colors: Colors) {
  pen.begin_path()
  for i in 0..36 {
    angle = tau * F64(i) / 36.0
    edge = origin.stepped(angle, 0.94 + 0.07 * (angle * 3.0).sin() + 0.05 * (angle * 5.0).cos())
    pen.line_to(edge.x, edge.y)
  }

  pen.close_path()
  brush.fill(pen, colors.body)
  brush.outline(pen, 0.07, colors.edge)
  brush.disc(pen, Point { x: -0.08, y: -0.06 }, 0.44, colors.detail)
  brush.disc(pen, Point { x: -0.24, y: -0.22 }, 0.1, "rgb(255 255 255 / 0.55)")
}

fn paint_leek(pen: Pen, colors: Colors) {
  brush.disc(pen, origin, 0.8, colors.body)
  brush.outline(pen, 0.18, colors.edge)
  for radius in [0.54, 0.34, 0.14] {
    brush.disc(pen, Point { x: 0.1 - radius * 0.15, y: 0.0 }, radius, colors.body)
    brush.outline(pen, 0.08, colors.detail)
  }
}

fn paint_carrot(pen: Pen, colors: Colors) {
  brush.disc(pen, origin, 0.85, colors.body)
  brush.outline(pen, 0.08, colors.edge)
  brush.disc(pen, origin, 0.28, colors.detail)
  for i in 0..9 {
    angle = tau * F64(i) / 9.0
    brush.segment(
      pen,
      origin.stepped(angle, 0.42),
      origin.stepped(angle, 0.66),
      0.06,
      colors.detail,
    )
  }
}

fn paint_chili(pen: Pen, colors: Colors) {
  pen.begin_path()
  pen.move_to(-0.72, -0.5)
  pen.bezier_curve_to(-0.3, -0.7, 0.1, 0.1, 1.15, -0.45)
  pen.bezier_curve_to(0.7, 0.75, -1.25, 0.6, -0.72, -0.5)
  brush.fill(pen, colors.body)
  brush.outline(pen, 0.06, colors.edge)
  brush.segment(
    pen,
    Point { x: -0.72, y: -0.42 },
    Point { x: -0.98, y: -0.82 },
    0.15,
    colors.detail,
  )
  brush.disc(pen, Point { x: -0.68, y: -0.4 }, 0.2, colors.detail)
}

// A tag gives the piece's size in bites, and its color says how cooked it is.
pub fn paint_tag(pen: Pen, pose: Pose) {
  claim before brush.label(_, text) { text.to_int() == pose.piece.bites }
  claim brush.label.calls.size == 1

  (face, ink) = tag_colors(pose.piece)
  (at, radius) = (pose.tag_center(), pose.tag_radius())
  brush.disc(pen, at, radius, face)
  brush.outline(pen, 1.5, ink)
  brush.label(pen, "{pose.piece.bites}", at, radius * 1.4, ink)
}

fn tag_colors(piece: Piece) -> (Literal, Literal) {
  match piece.doneness() {
    :raw => ("#cfe6ff", "#12283f")
    :cooked if piece.is_about_to_burn() => ("#ffc145", "#2a1a05")
    :cooked => ("#1f7a3d", "#ffffff")
    :burned => ("#000000", "#ff7a6b")
  }
}
