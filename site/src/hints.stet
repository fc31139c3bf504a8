// What the head cook says when she's asked for help.
import ./griddle { Griddle }
import ./orders { Order }
import ./servings { can_serve }
import ./strokes { Stroke }

// Each stroke further multiplies the search by 42, and a fourth would stall the page.
const foresight = 3

pub type Hint = play(Stroke) | go_back(stroke_count: Int)

// Her own next stroke, if the player has followed her recipe so far.
pub fn from_recipe(order: Order, played: [Stroke]) -> Hint? {
  if not order.recipe.starts_with(played) { return none }
  :play(try order.recipe.get(played.size))
}

// She follows her recipe while the player does. Otherwise she looks for a quick finish, and if she
// sees none, she sends the player back to where they left the recipe.
pub fn for_game(order: Order, played: [Stroke]) -> Hint {
  if from_recipe(order, played) is some(hint) { return hint }

  var shared = 0
  while shared < played.size and order.recipe.get(shared) == played[shared] { shared += 1 }

  griddle = order.start.after_all(played)
  for count in 1..=foresight {
    if opening_of_finish(griddle, order.plates, count) is some(stroke) { return :play(stroke) }
  }

  :go_back(played.size - shared)
}

// The first of `count` strokes that serve the order, if there are such strokes.
fn opening_of_finish(griddle: Griddle, plates: Int, count: Int) -> Stroke? {
  if not can_cook_within(griddle, count) { return none }
  for stroke in strokes.all {
    next = griddle.after(stroke)
    is_finish = if count == 1 {
      can_serve(next.pieces, plates)
    } else {
      opening_of_finish(next, plates, count - 1) is not none
    }

    if is_finish { return stroke }
  }

  none
}

fn can_cook_within(griddle: Griddle, count: Int) -> Bool {
  griddle.pieces.all(
    piece => piece.doneness() != :burned and piece.heat + count >= piece.ingredient.cooked_at
  )
}
