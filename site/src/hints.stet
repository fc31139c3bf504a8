// What the head cook says when she's asked for help.
import ./griddle { Griddle }
import ./orders { Order }
import ./pieces { amount }
import ./servings { can_serve }
import ./strokes { Stroke }

// A finish of this many strokes or fewer is hinted even if it misses par.
const quick_finish = 3

pub type Hint = play(Stroke) | go_back(stroke_count: Int)

// Her own next stroke, if the player has followed her recipe so far.
pub fn from_recipe(order: Order, played: [Stroke]) -> Hint? {
  if not order.recipe.starts_with(played) { return none }
  :play(try order.recipe.get(played.size))
}

// She begins a shortest finish, if that makes par or is quick. Otherwise she sends the player back
// to the last griddle that could make par. Off her recipe, this can take a second or so.
pub fn for_game(order: Order, played: [Stroke]) -> Hint {
  if from_recipe(order, played) is some(hint) { return hint }

  var search = Search { order }
  griddle = order.start.after_all(played)
  for count in 1..=max(order.par() - played.size, quick_finish) {
    if search.opening_of_finish(griddle, count) is some(stroke) { return :play(stroke) }
  }

  var kept = min(played.size, order.par()) - 1
  while not search.can_make_par(played[..kept]) { kept -= 1 }
  :go_back(played.size - kept)
}

// Many games lead to the same griddle, so each dead end is kept, with the strokes that were left.
type Search { order: Order, dead_ends: Set<(Text, Int)> = Set() }

// No game is shorter than par, so only a finish that uses every stroke left needs looking for.
fn Search.can_make_par(edit self, played: [Stroke]) -> Bool {
  @order.recipe.starts_with(played)
    or @opening_of_finish(@order.start.after_all(played), @order.par() - played.size) is not none
}

// The first of `count` strokes that serve the order, if there are such strokes.
fn Search.opening_of_finish(edit self, griddle: Griddle, count: Int) -> Stroke? {
  if not can_cook_within(griddle, count) { return none }
  spare_strokes = count - chops_needed(griddle, @order.plates)
  if spare_strokes < 0 { return none }
  place = (contents(griddle), count)
  if @dead_ends.has(place) { return none }

  for stroke in strokes.all {
    if spare_strokes == 0 and stroke is not :chop(_) { continue }
    next = griddle.after(stroke)
    is_finish = if count == 1 {
      can_serve(next.pieces, @order.plates)
    } else {
      @opening_of_finish(next, count - 1) is not none
    }

    if is_finish { return stroke }
  }

  _ = @dead_ends.add(place)
  none
}

fn can_cook_within(griddle: Griddle, count: Int) -> Bool {
  griddle.pieces.all(
    piece => piece.doneness() != :burned and piece.heat + count >= piece.ingredient.cooked_at
  )
}

// No piece can be served while it's more than a plate's portion, and a chop only halves it.
fn chops_needed(griddle: Griddle, plates: Int) -> Int {
  var chops = 0
  for piece in griddle.pieces {
    portion = amount(griddle.pieces, piece.ingredient) / plates
    while piece.bites >> chops > portion { chops += 1 }
  }

  chops
}

// This is the same for griddles that differ only in the order of their pieces.
fn contents(griddle: Griddle) -> Text {
  each_piece = griddle.pieces.map(
    piece => "{Int(piece.ingredient)}{piece.bites}{piece.square.name()}{piece.heat}"
  )

  each_piece.sorted().join(" ")
}
