// Paints a served order: each heap on a banana leaf, under the stars that it earned.
import browser
import math { pi, tau }
import ../layout { Point, Pose, center, center_of, ease, origin, rim, scatter, surface }
import ../servings { Heap }
import ./air
import ./brush { Pen }
import ./morsels

// `age` is how many seconds the plates have been out.
pub data Service { heaps: List<Heap>, stars: Int, age: F64 }

const shreds_per_bite = 14

pub fn paint(pen: Pen, service: Service, seconds: F64) {
  // There's a plate for each heap, and that heap goes on it.
  claim paint_plate.calls.size == service.heaps.size
  claim paint_kottu.calls.size == service.heaps.size
  claim before paint_kottu(_, heap) { service.heaps.get(paint_kottu.calls.size) == heap }

  pen.global_alpha = ease(service.age, 0.0, 0.4)
  brush.begin_box(pen, rim - 4.0, rim - 4.0, surface + 8.0, surface + 8.0, 13.0)
  brush.fill_glow(pen, center, surface * 0.7, "#6e1a26", "#26090e")
  brush.label(pen, "Rasai! Delicious!", Point { x: center.x, y: 192.0 }, 34.0, "#f7ecd7")
  for i in 0..3 {
    at = Point { x: center.x + 72.0 * F64(i - 1), y: 126.0 }
    paint_star(pen, at, 32.0, "rgb(0 0 0 / 0.35)")
    due = 0.3 + 0.2 * F64(i)
    if i < service.stars {
      paint_star(pen, at, 32.0 * ease(service.age, due, due + 0.25), "#ffc145")
    }
  }

  arrival = ease(service.age, 0.0, 0.7)
  for i, heap in service.heaps {
    (place, radius) = place_setting(i, service.heaps.size)
    at = center_of(heap.square).toward(place, arrival)
    scale = layout.blend(50.0, radius, arrival) / 100.0
    pen.save()
    pen.translate(at.x, at.y)
    pen.scale(scale, scale)
    paint_plate(pen)
    paint_kottu(pen, heap, seconds + F64(i))
    pen.restore()
  }
}

// Up to three plates make one row, and more make two.
fn place_setting(index: Int, count: Int) -> (Point, F64) {
  if count <= 3 {
    gap = 570.0 / F64(count)
    return (Point { x: spread(index, count, gap), y: 420.0 }, gap * 0.47)
  }

  upper = count.ceil_div(2)
  (gap, radius) = if upper == 2 { (240.0, 100.0) } else { (192.0, 90.0) }
  if index < upper {
    return (Point { x: spread(index, upper, gap), y: 332.0 }, radius)
  }

  (Point { x: spread(index - upper, count - upper, gap), y: 546.0 }, radius)
}

fn spread(index: Int, count: Int, gap: F64) -> F64 {
  center.x + gap * (F64(index) - F64(count - 1) / 2.0)
}

fn paint_star(pen: Pen, at: Point, radius: F64, color: Str) {
  pen.begin_path()
  for i in 0..10 {
    corner =
      at.stepped(tau * F64(i) / 10.0 - pi / 2.0, if i % 2 == 0 { radius } else { radius * 0.48 })
    pen.line_to(corner.x, corner.y)
  }

  brush.fill(pen, color)
}

// A plate is drawn round the origin, with a radius of 100.
fn paint_plate(pen: Pen) {
  brush.disc(pen, Point { x: 0.0, y: 6.0 }, 101.0, "rgb(0 0 0 / 0.35)")
  brush.disc(pen, origin, 100.0, "#f4efe4")
  brush.disc(pen, origin, 88.0, "#2f7a35")
  brush.outline(pen, 2.0, "#1d5223")
  for i in 0..18 {
    turn = pi * F64(i) / 18.0
    brush.segment(
      pen,
      origin.stepped(0.6 + turn, 87.0),
      origin.stepped(0.6 - turn, 87.0),
      1.2,
      "#4c9a48",
    )
  }
}

// The heap is shown shredded, as it's eaten, with the same number of shreds for every bite.
fn paint_kottu(pen: Pen, heap: Heap, seconds: F64) {
  shreds = heap.pieces.flat_map(piece => List.filled(piece.bites * shreds_per_bite, piece))
  seed = heap.square.column * 500 + heap.square.row * 3000
  poses = List.filled_by(shreds.size, i => Pose {
    // Stepping by a large prime mixes the ingredients, and takes each shred once.
    piece: shreds[i * 1021 % shreds.size],
    at: origin.stepped(F64(seed + i) * 2.4, 58.0 * (1.0 - F64(i + 1) / F64(shreds.size)).sqrt()),
    radius: 9.0 + 3.0 * scatter(seed + i),
    angle: tau * scatter(seed + i + 250),
  })

  brush.disc(pen, origin, 58.0, "#8a5420")
  for pose in poses { morsels.paint_shred(pen, pose) }
  air.paint_steam(pen, poses[poses.size - 3..], seconds)
}
