// The sentence under the griddle.
import ./food { Doneness, Ingredient }
import ./griddle { Griddle }
import ./hints { Hint }
import ./orders { Order }
import ./pieces { Piece }
import ./servings
import ./strokes { Stroke }

// Names the ingredients among some pieces, as in "roti, egg and leek".
fn list_ingredients(all: [Piece]) -> Text {
  var names =
    Ingredient.all.filter(kind => all.any(piece => piece.ingredient == kind)).map(kind => kind.name)
  last = names.pop() else return ""
  if names.is_empty() { last } else { "{names.join(", ")} and {last}" }
}

fn only(all: [Piece], doneness: Doneness) -> List<Piece> {
  all.filter(piece => piece.doneness() == doneness)
}

pub fn on_aim(griddle: Griddle, stroke: Stroke) -> Text {
  cooked = Griddle(griddle.flame, only(griddle.pieces, :cooked))
  doomed = only(cooked.after(stroke).pieces, :burned)
  if doomed.is_empty() { return stroke.describe() }
  "{stroke.describe()}. That will burn the {list_ingredients(doomed)}!"
}

// Says what most needs doing on a griddle that can't be served yet.
pub fn on_griddle(griddle: Griddle, plates: Int) -> Text {
  burned = only(griddle.pieces, :burned)
  raw = only(griddle.pieces, :raw)
  if not burned.is_empty() {
    "Aiyo! Burned {list_ingredients(burned)} can't be served. Undo, or start over."
  } else if not raw.is_empty() {
    "Still raw: {list_ingredients(raw)}."
  } else {
    "It's all cooked. Now make {plates} matching heaps."
  }
}

pub fn on_hint(hint: Hint, undo_takes_off: fn(Int) -> Bool) -> Text {
  match hint {
    :play(stroke) => "Try this: {stroke.describe()}."
    :go_back(count) => {
      way = if undo_takes_off(count) { "Undo" } else { "Take out the last" }
      "No quick finish from here. {way} {count.with_noun("stroke", "strokes")} and ask again."
    }
  }
}

pub fn on_served(order: Order, stroke_count: Int) -> Text {
  served = "Served in {stroke_count.with_noun("stroke", "strokes")}"
  if stroke_count <= order.par() {
    "{served}, like the head cook!"
  } else {
    "{served}. The head cook takes {order.par()}."
  }
}
