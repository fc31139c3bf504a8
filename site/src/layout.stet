// Where things are in the picture. It's always `size` units wide and high, whatever the screen.
import math { tau }
import ./grid { Axis, Square, side }
import ./pieces { Piece }

pub const cell = 120.0
pub const rim = 64.0
pub const surface = cell * F64(side)
pub const size = surface + 2.0 * rim

pub data Point { x: F64, y: F64 }

pub const origin = Point { x: 0.0, y: 0.0 }
pub const center = Point { x: size / 2.0, y: size / 2.0 }

pub fn blend(from: F64, to: F64, share: F64) -> F64 { from + (to - from) * share }

// Rises smoothly from 0 to 1 as `time` goes from `start` to `end`.
pub fn ease(time: F64, start: F64, end: F64) -> F64 {
  share = ((time - start) / (end - start)).clamp(0.0, 1.0)
  share * share * (3.0 - 2.0 * share)
}

// The point that's `along` a row or a column, where `across` says which one.
pub fn Point.on(axis: Axis, across: F64, along: F64) -> Point {
  if axis == :row { Point { x: along, y: across } } else { Point { x: across, y: along } }
}

pub fn Point.toward(self, other: Point, share: F64) -> Point {
  Point { x: blend(@x, other.x, share), y: blend(@y, other.y, share) }
}

pub fn Point.stepped(self, angle: F64, distance: F64) -> Point {
  Point { x: @x + angle.cos() * distance, y: @y + angle.sin() * distance }
}

// The coordinate that says which row, or which column, the point is in.
pub fn Point.across(self, axis: Axis) -> F64 {
  if axis == :row { @y } else { @x }
}

pub fn middle_of(index: Int) -> F64 { rim + cell * (F64(index) + 0.5) }

pub fn center_of(square: Square) -> Point {
  Point { x: middle_of(square.column), y: middle_of(square.row) }
}

// A number from 0 to 1 that looks random, but is the same for a seed in every frame.
pub fn scatter(seed: Int) -> F64 {
  wave = (F64(seed) * 12.9898 + 4.1).sin() * 43758.5453
  wave - wave.floor()
}

// The most pieces that lie in a ring. A heap of more is a big one.
const ring_size = 6

// A piece as it's drawn. `outward` points away from the middle of its heap. `tag_scale` is 0 for a
// piece that has no tag, and `steam` is 1 for one that steams in full.
pub data Pose {
  piece: Piece,
  at: Point,
  radius: F64,
  angle: F64,
  outward: F64 = 0.0,
  tag_scale: F64 = 1.0,
  steam: F64 = 1.0,
}

pub fn Pose.tag_radius(self) -> F64 { min(13.0, 5.0 + @radius * 0.25) * @tag_scale }

pub fn Pose.tag_center(self) -> Point { @at.stepped(@outward, @radius * 0.75) }

pub fn Pose.toward(self, other: Pose, share: F64) -> Pose {
  Pose {
    piece: @piece,
    at: @at.toward(other.at, share),
    radius: blend(@radius, other.radius, share),
    angle: blend(@angle, other.angle, share),
    outward: blend(@outward, other.outward, share),
    tag_scale: blend(@tag_scale, other.tag_scale, share),
    steam: blend(@steam, other.steam, share),
  }
}

// Gives each piece a place in its heap, in the same order as the pieces.
pub fn arrange(all: [Piece]) -> List<Pose> {
  claim result.map(pose => pose.piece) == all

  List.filled_by(all.size, i => {
    piece = all[i]
    rank = all[..i].count(other => other.square == piece.square)
    heap = all.filter(other => other.square == piece.square)
    if heap.size <= ring_size {
      pose_in_heap(piece, rank, heap.size)
    } else {
      pose_in_big_heap(piece, rank, heap)
    }
  })
}

fn pose_in_heap(piece: Piece, rank: Int, crowd: Int) -> Pose {
  seed = piece.square.column * 7 + piece.square.row * 31 + rank * 3
  squeeze = if crowd == 1 { 1.0 } else { max(0.6, 0.92 - 0.03 * F64(crowd)) }
  (outward, distance) = place_in_heap(rank, crowd)
  Pose {
    piece,
    at: center_of(piece.square).stepped(outward, distance),
    radius: (13.0 + 13.0 * F64(piece.bites).sqrt()) * squeeze,
    angle: (scatter(seed) - 0.5) * 1.6,
    outward,
  }
}

// A tag and a plume on every piece would hide the food. So of the pieces that are alike, only the
// last has a tag, and it lies outermost. However many tags that leaves, they take the room of five.
fn pose_in_big_heap(piece: Piece, rank: Int, heap: [Piece]) -> Pose {
  has_tag = List.filled_by(heap.size, i => not heap[i + 1..].has(heap[i]))
  tag_count = has_tag.count(it => it)
  peers_before = has_tag[..rank].count(it => it == has_tag[rank])
  place = if has_tag[rank] { heap.size - tag_count + peers_before } else { peers_before }
  Pose {
    ..pose_in_heap(piece, place, heap.size),
    tag_scale: if has_tag[rank] { min(1.0, (5.0 / F64(tag_count)).sqrt()) } else { 0.0 },
    steam: 2.0 / F64(heap.size),
  }
}

// Gives an angle and a distance from the heap's middle. A few pieces make a ring, and more make a
// sunflower's spiral, so that none is hidden.
fn place_in_heap(rank: Int, crowd: Int) -> (F64, F64) {
  golden_turns = 0.381966 * F64(rank)
  match crowd {
    1 => (1.0, 0.0)
    _ if crowd <= ring_size => (0.8 + tau * F64(rank) / F64(crowd), 17.0 + 2.5 * F64(crowd))
    else =>
      (tau * (golden_turns - golden_turns.floor()), 42.0 * ((F64(rank) + 0.5) / F64(crowd)).sqrt())
  }
}
