// Searches every game up to the length of its par, by the page's own rules.
import ./food { Bites }
import ./grid { Index }
import ./griddle { Griddle }
import ./orders { Order, twelve }
import ./pieces { Piece }
import ./servings { can_serve }
import ./strokes { Stroke }

type Fingerprint = List<(Int, Bites, Index, Index, Int)>

// The fewest strokes that serve a griddle, or none if that takes more than `limit`.
pub fn fewest_strokes(start: Griddle, plates: Int, limit: Int) -> Int? {
  if can_serve(start.pieces, plates) { return 0 }
  var reached: List<Griddle> = [start]
  var seen = Set<Fingerprint>()
  for count in 1..=limit {
    var further = List<Griddle>()
    for griddle in reached {
      for stroke in strokes.all {
        next = griddle.after(stroke)
        if next.pieces.any(piece => is_hopeless(piece, limit - count)) { continue }
        if can_serve(next.pieces, plates) { return count }
        if count < limit and seen.add(fingerprint(next.pieces)) { further.push(next) }
      }
    }

    reached = further
  }

  none
}

// Every way to make an order's par. `games` has one game for each griddle along those ways.
pub type Course {
  order: Order,
  verdicts: Map<(Int, Fingerprint), Bool> = Map(),
  pub readonly games: List<List<Stroke>> = [],
}

pub fn Course.new(order: Order) -> Course {
  var course = Course { order }
  _ = course.explore([], order.start)
  course
}

fn Course.explore(edit self, played: [Stroke], griddle: Griddle) -> Bool {
  strokes_left = @order.par() - played.size
  if griddle.pieces.any(piece => is_hopeless(piece, strokes_left)) { return false }
  if strokes_left == 0 { return can_serve(griddle.pieces, @order.plates) }
  place = (played.size, fingerprint(griddle.pieces))
  if @verdicts.get(place) is some(verdict) { return verdict }

  var leads_to_par = false
  for stroke in strokes.all {
    if @explore(played + [stroke], griddle.after(stroke)) { leads_to_par = true }
  }

  @verdicts[place] = leads_to_par
  if leads_to_par { @games.push(played) }
  leads_to_par
}

// Whether a game has made par, or still can.
pub fn Course.has(self, played: [Stroke]) -> Bool {
  if played.size == @order.par() { return @order.is_served_by(played) }
  @verdicts.get((played.size, fingerprint(@order.start.after_all(played).pieces))) == true
}

// It's proved that a stroke adds one step of heat or none, so this rules out no game that serves.
fn is_hopeless(piece: Piece, strokes_left: Int) -> Bool {
  piece.heat >= piece.ingredient.burned_at or piece.heat + strokes_left < piece.ingredient.cooked_at
}

// Griddles that differ only in the order of their pieces play alike.
fn fingerprint(all: [Piece]) -> Fingerprint {
  all.map(it => (Int(it.ingredient), it.bites, it.square.column, it.square.row, it.heat)).sorted()
}

test "each order can be served in its par, and in no fewer strokes" {
  set_time_limit(120s)
  order = twelve[each(0..twelve.size)]
  expect fewest_strokes(order.start, order.plates, order.par()) == order.par()
}
