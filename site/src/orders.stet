// What an order is, and the twelve that are always on the menu.
import ./food { Ingredient }
import ./grid { Flame }
import ./griddle { Griddle, left_by }
import ./notation
import ./pieces { amount }
import ./servings
import ./strokes { Stroke }

// `id` names the order in saved scores and in links. `recipe` is the head cook's way to serve it.
pub data Order {
  key id: Text,
  title: Text,
  note: Text,
  plates: Int,
  start: Griddle,
  recipe: List<Stroke>,
}

pub data Portion { key ingredient: Ingredient, bites: Int }

pub fn Order.par(self) -> Int { @recipe.size }

// What each plate has to get.
pub fn Order.portions(self) -> List<Portion> {
  all = Ingredient.all.map(ingredient => Portion {
    ingredient,
    bites: amount(@start.pieces, ingredient) / @plates,
  })

  all.filter(portion => portion.bites > 0)
}

pub fn Order.is_served_by(self, played: [Stroke]) -> Bool {
  servings.can_serve(@start.after_all(played).pieces, @plates)
}

// Drops any strokes that come after the order has been served, since the game ends there.
pub fn Order.until_served(self, played: [Stroke]) -> List<Stroke> {
  claim played.starts_with(result)
  claim every count in 0..result.size { not @is_served_by(played[..count]) }
  claim result.size == played.size or @is_served_by(result)

  var griddle = @start
  for count, stroke in played {
    invariant griddle.flame == @start.flame
    invariant griddle.pieces == left_by(played[..count], @start.pieces, @start.flame)

    if servings.can_serve(griddle.pieces, @plates) { return played[..count] }
    griddle = griddle.after(stroke)
  }

  played
}

// The game that the other strokes would have made. They may serve the order before their last.
pub fn Order.game_without(self, played: [Stroke], index: Int) -> List<Stroke> {
  require 0 <= index < played.size

  // It has the other strokes in their order, up to the first that serves and no further.
  claim result.size < played.size
  claim every i in 0..result.size {
    result[i] == played[if i < index { i } else { i + 1 }]
  }

  claim every count in 0..result.size { not @is_served_by(result[..count]) }
  claim result.size == played.size - 1 or @is_served_by(result)

  // No earlier stroke is lost, unless the game had ended before it.
  claim result.size >= index or @is_served_by(played[..result.size])

  game = @until_served(played[..index] + played[index + 1..])
  prove if game.size < index { game == played[..game.size] }
  game
}

pub fn lay(flame: Flame, layout: Str) -> Griddle {
  Griddle(flame, notation.read_pieces(layout) else panic("an order's pieces are misspelled"))
}

pub fn steps(text: Str) -> List<Stroke> {
  notation.read_strokes(text) else panic("an order's recipe is misspelled")
}

// These go from the easiest to the hardest.
pub const twelve: List<Order> = [
  Order {
    id: "plain",
    title: "Plain, for two",
    note: "Make a cooked heap for each plate, all alike. Tap the C on the rim to chop the roti.",
    plates: 2,
    start: lay(:medium, "roti 8 C3"),
    recipe: steps("xC"),
  },
  Order {
    id: "egg",
    title: "Egg kottu",
    note: "Drag from the roti to the center. The other blade mirrors yours, and brings the egg. Then chop.",
    plates: 2,
    start: lay(:high, "roti 8 A3, egg 4 E3"),
    recipe: steps("sC2-xC"),
  },
  Order {
    id: "low",
    title: "Low on gas",
    note: "Only the center square is hot tonight, and the egg needs two strokes there.",
    plates: 2,
    start: lay(:low, "roti 8 A3, egg 4 C1, leek 2 E5"),
    recipe: steps("s32-sC2-xC"),
  },
  Order {
    id: "carrot",
    title: "Carrots first",
    note: "Carrot is slow and leek is quick. Give one a head start.",
    plates: 2,
    start: lay(:medium, "roti 8 C1, carrot 4 A3, leek 2 E3"),
    recipe: steps("sB1-sC2-s21-xC"),
  },
  Order {
    id: "family",
    title: "Family table",
    note: "One chop can cross two heaps. Mind what you gather first.",
    plates: 4,
    start: lay(:low, "roti 8 B2, egg 4 D2, leek 4 C5"),
    recipe: steps("sC1-s31-s32-xC-x3"),
  },
  Order {
    id: "three",
    title: "Three in a tuk-tuk",
    note: "Halving never makes thirds, so don't put everything in one heap.",
    plates: 3,
    start: lay(:high, "roti 4 A1, roti 4 C1, roti 4 E1, egg 4 B5, egg 2 E5"),
    recipe: steps("sB1-s32-sD1-xB"),
  },
  Order {
    id: "chili",
    title: "Two small chilies",
    note: "A single bite can't be halved, and chili burns on its second step.",
    plates: 2,
    start: lay(:medium, "roti 8 C3, egg 4 C1, chili 1 A5, chili 1 E5"),
    recipe: steps("s21-xC-sB1-sD1-s32"),
  },
  Order {
    id: "cricket",
    title: "After the cricket",
    note: "Chop along an edge, and one half stays where it is.",
    plates: 6,
    start: lay(:medium, "roti 8 B3, roti 4 E2, leek 4 C1, leek 2 D5"),
    recipe: steps("xE-sC2-xC-s32-x3"),
  },
  Order {
    id: "slow",
    title: "Slow and fiery",
    note: "The carrot needs three steps on the one hot square. The chili can stand just one.",
    plates: 2,
    start: lay(:low, "roti 8 B4, egg 4 D2, carrot 2 A1, chili 2 E5"),
    recipe: steps("sB1-sC1-s32-xB-sC2-xC"),
  },
  Order {
    id: "fifth",
    title: "The fifth friend",
    note: "Someone came late. Their share is already cut, over in the corners.",
    plates: 5,
    start: lay(:high, "roti 8 B3, roti 2 E1, egg 4 D3, egg 1 E5"),
    recipe: steps("xE-sD2-xD-sA2-s32-x3"),
  },
  Order {
    id: "shift",
    title: "The night shift",
    note: "Double roti all round, and nobody goes without chili.",
    plates: 4,
    start: lay(:medium, "roti 8 A3, roti 8 E3, egg 4 C1, chili 2 B5, chili 2 D5"),
    recipe: steps("s21-xC-sB1-sD1-s32-x3"),
  },
  Order {
    id: "special",
    title: "House special",
    note: "Everything at once, and the roti is already on the heat. The whole street is listening.",
    plates: 4,
    start: lay(:medium, "roti 8 C3, egg 4 A1, leek 4 E1, carrot 4 A5, chili 4 E5"),
    recipe: steps("sB1-s32-xC-x3-sC2-xC"),
  },
]
