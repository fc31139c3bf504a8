// The few shapes that everything else is painted with.
import browser
import math { tau }
import ../layout { Point }

pub type Pen = CanvasRenderingContext2D

pub fn disc(pen: Pen, at: Point, radius: F64, color: Str) {
  pen.begin_path()
  pen.arc(at.x, at.y, radius, 0, tau)
  fill(pen, color)
}

pub fn fill(pen: Pen, color: Str) {
  pen.fill_style = color
  pen.fill()
}

// Draws a line round the shape that was last begun.
pub fn outline(pen: Pen, width: F64, color: Str) {
  pen.line_width = width
  pen.stroke_style = color
  pen.stroke()
}

pub fn segment(pen: Pen, from: Point, to: Point, width: F64, color: Str) {
  pen.begin_path()
  pen.move_to(from.x, from.y)
  pen.line_to(to.x, to.y)
  outline(pen, width, color)
}

pub fn begin_box(pen: Pen, left: F64, top: F64, width: F64, height: F64, corner: F64) {
  pen.begin_path()
  pen.round_rect(left, top, width, height, [corner])
}

// Fills the shape that was last begun with colors that are spread evenly from one point to another.
pub fn fill_shaded(pen: Pen, from: Point, to: Point, colors: [Str]) {
  shade = pen.create_linear_gradient(from.x, from.y, to.x, to.y)
  for i, color in colors { shade.add_color_stop(F64(i) / F64(colors.size - 1), color) }
  pen.fill_style = shade
  pen.fill()
}

// Fills the shape that was last begun with a color that changes outward from a point.
pub fn fill_glow(pen: Pen, at: Point, radius: F64, inner: Str, outer: Str) {
  glow = pen.create_radial_gradient(at.x, at.y, 0, at.x, at.y, radius)
  glow.add_color_stop(0, inner)
  glow.add_color_stop(1, outer)
  pen.fill_style = glow
  pen.fill()
}

pub fn label(pen: Pen, text: Str, at: Point, height: F64, color: Str) {
  pen.font = "700 {height}px system-ui, sans-serif"
  pen.text_align = :center
  pen.fill_style = color
  pen.fill_text(text, at.x, at.y + height * 0.36)
}
