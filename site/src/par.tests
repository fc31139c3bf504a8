// Searches every game up to the length of its par, by the page's own rules.
import ./food { Bites }
import ./grid { Index }
import ./griddle { Griddle }
import ./orders { menu }
import ./pieces { Piece }
import ./servings { can_serve }
import ./strokes

type Fingerprint = List<(Int, Bites, Index, Index, Int)>

// The fewest strokes that serve a griddle, or none if that takes more than `limit`.
pub fn fewest_strokes(start: Griddle, plates: Int, limit: Int) -> Int? {
  if can_serve(start.pieces, plates) { return 0 }
  var reached: List<Griddle> = [start]
  var seen = Set<Fingerprint>()
  for count in 1..=limit {
    var further = List<Griddle>()
    for griddle in reached {
      for stroke in strokes.all {
        next = griddle.after(stroke)
        if next.pieces.any(piece => is_hopeless(piece, limit - count)) { continue }
        if can_serve(next.pieces, plates) { return count }
        if count < limit and seen.add(fingerprint(next.pieces)) { further.push(next) }
      }
    }

    reached = further
  }

  none
}

// It's proved that a stroke adds one step of heat or none, so this rules out no game that serves.
fn is_hopeless(piece: Piece, strokes_left: Int) -> Bool {
  piece.heat >= piece.ingredient.burned_at or piece.heat + strokes_left < piece.ingredient.cooked_at
}

// Griddles that differ only in the order of their pieces play alike.
fn fingerprint(all: [Piece]) -> Fingerprint {
  all.map(it => (Int(it.ingredient), it.bites, it.square.column, it.square.row, it.heat)).sorted()
}

test "each order can be served in its par, and in no fewer strokes" {
  set_time_limit(120s)
  order = menu[each(0..menu.size)]
  expect fewest_strokes(order.start, order.plates, order.par()) == order.par()
}
