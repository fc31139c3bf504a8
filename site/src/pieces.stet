// A piece of food, and what the blades and the heat do to one.
import ./food { Bites, Doneness, Ingredient }
import ./grid { Axis, Flame, Line, Square }
import ./strokes { Reach, Stroke }

// `heat` counts the steps that it has cooked.
pub data Piece { ingredient: Ingredient, bites: Bites, square: Square, heat: Int = 0 }

pub fn Piece.doneness(self) -> Doneness { @ingredient.doneness(@heat) }

pub fn Piece.is_about_to_burn(self) -> Bool { @heat == @ingredient.burned_at - 1 }

pub fn Piece.bites_of(self, ingredient: Ingredient) -> Int {
  claim if @ingredient == ingredient { result == @bites } else { result == 0 }

  if @ingredient == ingredient { @bites } else { 0 }
}

// How many bites of an ingredient there are, however it has been cut up.
pub fn amount(pieces: [Piece], ingredient: Ingredient) -> Int {
  claim result == pieces.sum(piece => if piece.ingredient == ingredient { piece.bites } else { 0 })

  pieces.sum(piece => piece.bites_of(ingredient))
}

// The halves fall on either side of the line. One that would fall off the griddle stays at the rim.
fn Piece.chopped(self, line: Line) -> List<Piece> {
  spec is_halved = @square.index(line.axis) == line.index and @bites > 1
  claim if not is_halved { result == [self] }
  claim if is_halved {
    result.size == 2 and every half in result { half.bites * 2 == @bites }
  }

  if line.distance_to(@square) > 0 or @bites == 1 { return [self] }
  half = Piece { ..self, bites: @bites / 2 }
  [half.moved_to(line.shifted(-1)), half.moved_to(line.shifted(1))]
}

fn Piece.swept(self, line: Line, reach: Int) -> Piece {
  spec is_between = line.index - reach <= @square.index(line.axis) <= line.index + reach
  claim if is_between { result.square.index(line.axis) == line.index } else { result == self }
  claim result == Piece { ..self, square: result.square }

  if line.distance_to(@square) <= reach { @moved_to(line) } else { self }
}

fn Piece.moved_to(self, line: Line) -> Piece { Piece { ..self, square: @square.moved_to(line) } }

// What the blades leave of this piece, before the heat gets to it.
pub fn Piece.struck(self, stroke: Stroke) -> List<Piece> {
  claim every ingredient: Ingredient { amount(result, ingredient) == @bites_of(ingredient) }
  claim every part in result { part.ingredient == @ingredient and part.heat == @heat }
  claim if @bites == 1 { result.size == 1 }

  match stroke {
    :chop(line) => @chopped(line)
    :sweep(line, reach) => [@swept(line, reach)]
  }
}

fn Piece.heated(self, flame: Flame) -> Piece {
  if flame.heats(@square) { Piece { ..self, heat: @heat + 1 } } else { self }
}

// What one whole move makes of this piece: the blades strike, and then it cooks where it rests.
pub fn Piece.after(self, stroke: Stroke, flame: Flame) -> List<Piece> {
  claim every ingredient: Ingredient { amount(result, ingredient) == @bites_of(ingredient) }
  claim every part in result {
    part.heat == @heat + (if flame.heats(part.square) { 1 } else { 0 })
  }

  claim if @bites == 1 { result.size == 1 }
  claim every part in result { part.ingredient == @ingredient }

  @struck(stroke).map(part => part.heated(flame))
}

// Whether `to` is on the row or the column numbered `index`, and straight across from `from`.
spec fn is_straight_across(from: Square, to: Square, axis: Axis, index: Int) -> Bool {
  match axis {
    :row => to.row == index and to.column == from.column
    :column => to.column == index and to.row == from.row
  }
}

// These carry the claims about each blade through to the whole move.
pub proof fn a_chop_halves_just_what_it_crosses(piece: Piece, line: Line, flame: Flame) {
  spec parts = piece.after(:chop(line), flame)
  claim if piece.square.index(line.axis) == line.index and piece.bites > 1 {
    parts.size == 2 and every half in parts { half.bites * 2 == piece.bites }
  } else {
    parts.size == 1 and parts[0].square == piece.square and parts[0].bites == piece.bites
  }

  // One half lands on each side of the cut, or stays where it was if that side is the rim.
  claim if parts.size == 2 {
    is_straight_across(piece.square, parts[0].square, line.axis, max(line.index - 1, 0))
      and is_straight_across(piece.square, parts[1].square, line.axis, min(line.index + 1, 4))
  }
}

pub proof fn a_sweep_piles_just_what_is_between(
  piece: Piece,
  line: Line,
  reach: Reach,
  flame: Flame,
) {
  spec parts = piece.after(:sweep(line, reach), flame)
  spec is_between = line.index - reach <= piece.square.index(line.axis) <= line.index + reach
  claim parts.size == 1 and parts[0].bites == piece.bites
  claim every part in parts {
    if is_between {
      is_straight_across(piece.square, part.square, line.axis, line.index)
    } else {
      part.square == piece.square
    }
  }
}
