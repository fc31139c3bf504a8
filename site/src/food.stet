// What goes on the griddle, and how much heat each thing can take.

// An ingredient is raw until it has had `cooked_at` steps of heat, and burned from `burned_at` on.
pub table Ingredient | label: Str | cooked_at: Int | burned_at: Int {
  roti               | "Roti"     | 1              | 5
  egg                | "Egg"      | 2              | 4
  leek               | "Leek"     | 1              | 3
  carrot             | "Carrot"   | 3              | 6
  chili              | "Chili"    | 1              | 2
}

pub type Doneness = raw | cooked | burned

pub fn Ingredient.doneness(self, heat: Int) -> Doneness {
  claim (result == :cooked) == (@cooked_at <= heat < @burned_at)
  claim (result == :burned) == (heat >= @burned_at)

  if heat < @cooked_at { :raw } else if heat < @burned_at { :cooked } else { :burned }
}

// Everything starts raw, and nothing goes from raw to burned in one step.
claim every ingredient: Ingredient { 0 < ingredient.cooked_at < ingredient.burned_at }

// The size of a piece. One bite is the smallest, and every larger size halves exactly.
pub type Bites = Int where it == 1 or it == 2 or it == 4 or it == 8

expect [1, 2, 3, 4].map(heat => Ingredient.egg.doneness(heat)) == [:raw, :cooked, :cooked, :burned]
