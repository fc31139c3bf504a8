import ./food { Bites, Ingredient }
import ./orders { lay }

// The largest order has 24 bites, so no heap has more pieces than that.
test "every piece of a heap is drawn on its own square, and apart from the others" {
  heap = List.filled(each(1..=24), lay(:low, "roti 1 B4").pieces[0])
  places = arrange(heap).map(pose => pose.at)
  for i, place in places {
    expect 184.0 < place.x < 304.0 and 424.0 < place.y < 544.0
    expect places[..i].all(other => (other.x - place.x).hypot(other.y - place.y) > 10.0)
  }
}

type Heat = Int where 0 <= it <= 3
type Morsels = List<(Ingredient, Bites, Heat)> where 7 <= it.size <= 24

fn is_within(point: Point, center: Point, radius: F64) -> Bool {
  (point.x - center.x).hypot(point.y - center.y) <= radius
}

// Every piece has its own place, each kind has one tag, and food shows on more points than tags do.
// A piece is taken for a disc that's smaller than any ingredient's but the chili's.
fn expect_readable(heap: [Piece]) {
  poses = arrange(heap)
  for i, pose in poses {
    expect not poses[..i].any(other => is_within(other.at, pose.at, 10.0))
    expect poses.count(other => other.piece == pose.piece and other.tag_scale > 0.0) == 1
  }

  points = List.filled_by(1600, i => Point { x: F64(286 + i % 40 * 4), y: F64(286 + i / 40 * 4) })
  bare = points.filter(
    point => not poses.any(pose => is_within(point, pose.tag_center(), pose.tag_radius() + 0.75))
  )

  food = bare.count(point => poses.any(pose => is_within(point, pose.at, pose.radius * 0.8)))
  expect food > points.size - bare.size
}

test "a big heap has a tag for each kind of piece, and shows more food than tags" (drawn: Morsels) {
  square = Square { column: 2, row: 2 }
  expect_readable(drawn.map(((ingredient, bites, heat)) => Piece {
    ingredient,
    bites,
    square,
    heat,
  }))
}

test "so does a big heap of single bites that all differ" {
  bite = lay(:low, "roti 1 C3").pieces[0]
  expect_readable(List.filled_by(each(7..=24), heat => Piece { ..bite, heat }))
}

test "every piece of a small heap has its whole tag" {
  heap = List.filled(each(1..=6), lay(:low, "roti 1 B4").pieces[0])
  expect arrange(heap).all(pose => pose.tag_scale == 1.0)
}
