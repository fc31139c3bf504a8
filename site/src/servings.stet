// Judges whether the heaps on a griddle can be served.
import ./food { Doneness, Ingredient }
import ./grid { Square, squares }
import ./pieces { Piece, amount }

// All that's on one square. Each heap becomes one serving.
pub data Heap { square: Square, pieces: List<Piece> }

// The bites of one ingredient in a heap that have had the same heat.
pub data Batch { ingredient: Ingredient, heat: Int, bites: Int }

pub fn Heap.batches(self) -> List<Batch> {
  var totals = Map<(Ingredient, Int), Int>()
  for piece in @pieces {
    totals.get_or_insert((piece.ingredient, piece.heat), 0) += piece.bites
  }

  found = totals.map((kind, bites) => Batch { ingredient: kind.0, heat: kind.1, bites })
  found.sorted_by(batch => (Int(batch.ingredient), batch.heat))
}

fn pieces_on(all: [Piece], square: Square) -> List<Piece> {
  all.filter(piece => piece.square == square)
}

fn is_occupied(all: [Piece], square: Square) -> Bool { all.any(piece => piece.square == square) }

pub fn count_heaps(all: [Piece]) -> Int {
  claim result == squares.count(square => all.any(piece => piece.square == square))

  squares.count(square => is_occupied(all, square))
}

pub fn heaps(all: [Piece]) -> List<Heap> {
  // There's one heap for each square that has food, and it holds just what's on that square.
  claim result.map(heap => heap.square)
    == squares.filter(square => all.any(piece => piece.square == square))
  claim every heap in result {
    heap.pieces == all.filter(piece => piece.square == heap.square)
  }

  occupied = squares.filter(square => is_occupied(all, square))
  occupied.map(square => Heap { square, pieces: pieces_on(all, square) })
}

fn amount_on(all: [Piece], square: Square, ingredient: Ingredient) -> Int {
  claim result == all.sum(piece => if piece.square == square and piece.ingredient == ingredient {
    piece.bites
  } else {
    0
  })

  all.sum(piece => if piece.square == square { piece.bites_of(ingredient) } else { 0 })
}

fn are_alike(all: [Piece], one: Square, other: Square) -> Bool {
  claim result == every ingredient: Ingredient {
    amount_on(all, one, ingredient) == amount_on(all, other, ingredient)
  }

  Ingredient.all.all(
    ingredient => amount_on(all, one, ingredient) == amount_on(all, other, ingredient)
  )
}

spec fn is_fair(all: [Piece]) -> Bool {
  every one in all {
    every other in all {
      every ingredient: Ingredient {
        amount_on(all, one.square, ingredient) == amount_on(all, other.square, ingredient)
      }
    }
  }
}

pub fn heaps_match(all: [Piece]) -> Bool {
  claim result == is_fair(all)

  first = all.first() else return true
  all.all(piece => are_alike(all, piece.square, first.square))
}

pub fn count(all: [Piece], doneness: Doneness) -> Int {
  all.count(piece => piece.doneness() == doneness)
}

pub fn can_serve(all: [Piece], plates: Int) -> Bool {
  spec is_cooked = every piece in all {
    piece.ingredient.cooked_at <= piece.heat < piece.ingredient.burned_at
  }

  spec heap_count = squares.count(square => all.any(piece => piece.square == square))
  claim result == (is_cooked and is_fair(all) and heap_count == plates)

  all.all(piece => piece.doneness() == :cooked) and heaps_match(all) and count_heaps(all) == plates
}

// No heap can be left behind on a square that isn't counted.
pub proof fn every_square_is_listed(square: Square) {
  claim squares.has(square) and squares.size == 25
}
