// The griddle and all that's on it. Only a stroke can change one.
import ./food { Ingredient }
import ./grid { Flame }
import ./pieces { Piece, amount }
import ./strokes { Stroke }

pub type Griddle { pub readonly flame: Flame, pub readonly pieces: List<Piece> }

pub fn Griddle.new(flame: Flame, take pieces: List<Piece>) -> Griddle { Griddle { flame, pieces } }

pub fn Griddle.after(self, stroke: Stroke) -> Griddle {
  claim every ingredient: Ingredient {
    amount(result.pieces, ingredient) == amount(@pieces, ingredient)
  }

  // This carries the claims about one piece over to every piece on the griddle.
  claim result.pieces == @pieces.flat_map(piece => piece.after(stroke, @flame))
  claim result.flame == @flame

  var parts = List<Piece>()
  for piece in @pieces { parts.append(piece.after(stroke, @flame)) }
  Griddle { flame: @flame, pieces: parts }
}

pub fn Griddle.after_all(self, played: [Stroke]) -> Griddle {
  // However long the game goes on, no food is lost and none appears.
  claim every ingredient: Ingredient {
    amount(result.pieces, ingredient) == amount(@pieces, ingredient)
  }

  var griddle = self
  for stroke in played { griddle = griddle.after(stroke) }
  griddle
}
