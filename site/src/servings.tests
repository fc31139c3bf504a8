import ./food { Bites }
import ./orders { lay }

fn with_heat(layout: Str, heat: Int) -> List<Piece> {
  lay(:low, layout).pieces.map(piece => Piece { ..piece, heat })
}

const two_plates = "roti 2 A1, egg 1 A1, roti 2 E5, egg 1 E5"

test "equal heaps pass only while all of their pieces are cooked" {
  passes = [0, 1, 2, 3, 4].map(heat => can_serve(with_heat(two_plates, heat), 2))
  expect passes == [false, false, true, true, false]
}

test "one raw or burned piece spoils the order" {
  var all = with_heat(two_plates, 2)
  all[each(0..4)].heat = each(0, 5)
  expect not can_serve(all, 2)
}

test "there has to be exactly one heap for each plate" {
  expect not can_serve(with_heat(two_plates, 2), each(1, 3))
  expect not can_serve([], 2)
}

test "heaps are compared by bites, however they're cut" {
  expect can_serve(with_heat("roti 4 A1, roti 2 B1, roti 1 B1, roti 1 B1", 2), 2)
  expect not can_serve(with_heat("roti 4 A1, roti 2 B1", 2), 2)
}

test "heaps of the same size don't match if their mixtures differ" {
  expect not can_serve(with_heat("roti 2 A1, egg 1 A1, roti 1 B1, egg 2 B1", 2), 2)
  expect not can_serve(with_heat("roti 2 A1, roti 2 B1, leek 1 B1", 2), 2)
}

test "heaps are listed in reading order" {
  found = heaps(lay(:low, "egg 1 A2, roti 2 E1, leek 1 A2").pieces)
  expect found.map(heap => "{heap.square.name()} {heap.pieces.size}") == ["E1 1", "A2 2"]
}

type Heat = Int where 0 <= it <= 2

test "a heap's batches count every bite once, under its ingredient and heat" (
  drawn: List<(Ingredient, Bites, Heat)>,
) {
  square = squares[0]
  all = drawn.map(((ingredient, bites, heat)) => Piece { ingredient, bites, square, heat })
  var expected = List<Batch>()
  for ingredient in Ingredient.all {
    for heat in 0..=2 {
      bites = all
        .filter(piece => piece.ingredient == ingredient and piece.heat == heat)
        .sum(piece => piece.bites)
      if bites > 0 { expected.push(Batch { ingredient, heat, bites }) }
    }
  }

  expect Heap { square, pieces: all }.batches() == expected
}
