// The griddle and all that's on it. Only a stroke can change one.
import ./food { Ingredient }
import ./grid { Flame }
import ./pieces { Piece, amount }
import ./strokes { Stroke }

pub type Griddle { pub readonly flame: Flame, pub readonly pieces: List<Piece> }

pub fn Griddle.new(flame: Flame, take pieces: List<Piece>) -> Griddle {
  claim result.flame == flame and result.pieces == pieces

  Griddle { flame, pieces }
}

pub fn Griddle.after(self, stroke: Stroke) -> Griddle {
  claim every ingredient: Ingredient {
    amount(result.pieces, ingredient) == amount(@pieces, ingredient)
  }

  // This carries the claims about one piece over to every piece on the griddle.
  claim result.pieces == @pieces.flat_map(piece => piece.after(stroke, @flame))
  claim result.flame == @flame

  var parts = List<Piece>()
  for piece in @pieces { parts.append(piece.after(stroke, @flame)) }
  Griddle { flame: @flame, pieces: parts }
}

// What's left of some pieces when each stroke has been played on each of them, once and in order.
pub spec fn left_by(played: [Stroke], start: [Piece], flame: Flame) -> [Piece] {
  last = played.last() else return start
  left_by(played[..played.size - 1], start, flame).flat_map(piece => piece.after(last, flame))
}

pub fn Griddle.after_all(self, played: [Stroke]) -> Griddle {
  claim result.pieces == left_by(played, @pieces, @flame)
  claim result.flame == @flame

  // Nothing turns raw again, and nothing cooks by more steps than there were strokes.
  claim every part in result.pieces {
    any piece in @pieces {
      part.ingredient == piece.ingredient and piece.heat <= part.heat <= piece.heat + played.size
    }
  }

  // However long the game goes on, no food is lost and none appears.
  claim every ingredient: Ingredient {
    amount(result.pieces, ingredient) == amount(@pieces, ingredient)
  }

  var griddle = self
  for stroke in played { griddle = griddle.after(stroke) }
  griddle
}
