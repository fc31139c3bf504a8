// Sets the daily orders. It printed site/src/book.txt, which took half an hour on four cores.
//
// No piece affects another, so it draws the recipe first and then looks for pieces that the recipe
// would serve. It keeps the order if no shorter game serves it.
import parallel
import random { Rng }
import /site/src/days { Day }
import /site/src/food { Bites, Ingredient }
import /site/src/grid { Flame, Square, squares }
import /site/src/griddle { Griddle }
import /site/src/notation
import /site/src/pieces { Piece, amount }
import /site/src/servings { can_serve }
import /site/src/strokes { Stroke }

const seed = 2027

// Nothing here keeps the weeks varied, so daily.tests checks that. These weeks failed, and are set
// from the next seed: the first was in a month with no low flame, and the second had a repeat.
const retaken_weeks = [52, 151]

const sizes: List<Bites> = [1, 2, 4, 8]

// No order is larger than the house special.
const most_bites = 24
const most_pieces = 7

// An order with more griddles than this to search would be slow to hint, and slow to test.
const most_griddles = 6000

data Brief { par: Int, plates: Int, flame: Flame, fillings: List<Ingredient> }

// A raw piece, and what a recipe leaves of it.
data Fate { piece: Piece, parts: List<Piece> }

fn main() -> u8 {
  weeks = List.filled_by(days.book_size / 7, week => week)
  for lines in parallel.map(weeks, week => set_week(week)) { Console.print(lines.join("\n")) }
  0
}

// Every week has each number of plates, and Monday's short order has four at most.
fn set_week(week: Int) -> List<Text> {
  var dice = random.stream(if retaken_weeks.has(week) { seed + 1 } else { seed }, week)
  var tables: List<Int> = [2, 3, 4, 5, 6, 2 + dice.below(3)]
  dice.shuffle(edit tables)
  var lines = List<Text>()
  for offset in 0..7 {
    day: Day = days.first_day.plus_days(7 * week + offset) else panic("the book is too long")
    plates = if day.weekday() == 1 {
      2 + dice.below(3)
    } else {
      tables.pop() else panic("no table")
    }

    lines.push(set_order(edit dice, days.par_on(day), plates))
  }

  lines
}

// A brief gets many tries, or the easy flames and fillings would crowd out the others.
fn set_order(edit dice: Rng, par: Int, plates: Int) -> Text {
  loop {
    flame = Flame.all[dice.below(Flame.all.size)]
    filling_count = (if plates >= 5 { 1 } else { par / 3 }) + dice.below(2)
    brief = Brief { par, plates, flame, fillings: dice.sample(Ingredient.all[1..], filling_count) }
    (start, recipe) = grow_order(edit dice, brief) else continue
    layout = start.pieces.map(it => "{it.ingredient.name} {it.bites} {it.square.name()}").join(", ")
    return "{plates};{flame.name};{layout};{notation.write_strokes(recipe)}"
  }
}

// A long recipe that's drawn all at once nearly always has a shortcut. So one is grown from the
// recipe of an order that's a stroke shorter, with a filling fewer if it has several.
fn grow_order(edit dice: Rng, brief: Brief) -> (Griddle, List<Stroke>)? {
  var stem = List<Stroke>()
  if brief.par > 3 {
    fillings = brief.fillings[..max(brief.fillings.size - 1, 1)]
    stem =
      (try grow_order(edit dice, Brief { ..brief, par: brief.par - 1, fillings: copy fillings })).1
  }

  for _ in 0..3000 {
    var recipe = copy stem
    if not recipe.is_empty() and dice.below(2) == 0 { recipe.remove(dice.below(recipe.size)) }
    while recipe.size < brief.par {
      recipe.insert(dice.below(recipe.size + 1), draw_stroke(edit dice))
    }

    if lay_for(edit dice, brief, recipe) is some(start) { return (start, recipe) }
  }

  none
}

fn draw_stroke(edit dice: Rng) -> Stroke {
  line = grid.lines[dice.below(grid.lines.size)]
  reach = if dice.below(5) < 2 { 0 } else { 1 + dice.below(strokes.widest_reach(line)) }
  strokes.with_reach(line, reach)
}

fn lay_for(edit dice: Rng, brief: Brief, recipe: [Stroke]) -> Griddle? {
  var laid = try with_portion(edit dice, brief, recipe, [], :roti)
  for filling in brief.fillings {
    laid = try with_portion(edit dice, brief, recipe, laid, filling)
  }

  start = Griddle(brief.flame, laid.map(fate => fate.piece).sorted_by(it => Int(it.ingredient)))
  is_good = is_appetizing(start.pieces) and has_no_idle_stroke(start, recipe)
  if is_good and surely_needs_par(start, brief) { start } else { none }
}

// Adds up to three pieces of an ingredient, on free squares, so that the recipe serves the whole.
fn with_portion(
  edit dice: Rng,
  brief: Brief,
  recipe: [Stroke],
  laid: [Fate],
  ingredient: Ingredient,
) -> List<Fate>? {
  choices = useful_fates(brief.flame, recipe, laid, ingredient)
  for _ in 0..min(5 * choices.size, 100) {
    count = [1, 1, 2, 2, 3][dice.below(5)]
    all = laid + dice.sample(choices, count)
    is_spread = Set.of(all.map(fate => fate.piece.square)).size == all.size
    if is_spread and can_serve(all.flat_map(fate => fate.parts), brief.plates) { return all }
  }

  none
}

// The pieces that the recipe would cook, and would leave only on the heaps that there already are.
fn useful_fates(
  flame: Flame,
  recipe: [Stroke],
  laid: [Fate],
  ingredient: Ingredient,
) -> List<Fate> {
  heaps: Set<Square> = Set.of(laid.flat_map(fate => fate.parts.map(part => part.square)))
  var found = List<Fate>()
  for square in squares {
    for bites in sizes {
      piece = Piece { ingredient, bites, square }
      parts = Griddle(flame, [piece]).after_all(recipe).pieces
      is_useful = parts.all(
        part => part.doneness() == :cooked and (heaps.is_empty() or heaps.has(part.square))
      )

      if is_useful { found.push(Fate { piece, parts }) }
    }
  }

  found
}

// It fits the griddle, and there's no more of any filling than of roti.
fn is_appetizing(all: [Piece]) -> Bool {
  all.size <= most_pieces
    and all.sum(piece => piece.bites) <= most_bites
    and all.any(piece => piece.ingredient == :roti and piece.bites >= 4)
    and Ingredient.all.all(ingredient => amount(all, ingredient) <= amount(all, :roti))
}

fn has_no_idle_stroke(start: Griddle, recipe: [Stroke]) -> Bool {
  for count, stroke in recipe {
    before = start.after_all(recipe[..count]).pieces
    if before.all(piece => piece.struck(stroke) == [piece]) { return false }
  }

  true
}

// This is false if a shorter game serves the order, or if there are too many games to tell.
fn surely_needs_par(start: Griddle, brief: Brief) -> Bool {
  var reached: List<Griddle> = [start]
  var seen = Set<List<Piece>>()
  for strokes_left in reverse 0..brief.par - 1 {
    var further = List<Griddle>()
    for griddle in reached {
      for stroke in strokes.all {
        next = griddle.after(stroke)
        if not next.pieces.all(piece => can_cook(piece, strokes_left)) { continue }
        if can_serve(next.pieces, brief.plates) { return false }
        if strokes_left > 0 and seen.add(copy next.pieces) { further.push(next) }
      }

      if seen.size > most_griddles { return false }
    }

    reached = further
  }

  true
}

fn can_cook(piece: Piece, strokes_left: Int) -> Bool {
  piece.doneness() != :burned and piece.heat + strokes_left >= piece.ingredient.cooked_at
}
