import /site/src/par { fewest_strokes }

test "an order that's set is served by its recipe, and by no shorter game" {
  set_time_limit(120s)
  var dice = random.new(each(1, 2))
  [_, flame, layout, recipe] = set_order(edit dice, 3, 2).split(';').list().map(part => Text(part))
    else panic("a part is missing")
  start = Griddle(
    Flame.from_name(flame) else panic("no flame"),
    notation.read_pieces(layout) else panic("no pieces"),
  )
  played = notation.read_strokes(recipe) else panic("no recipe")
  expect played.size == 3 and can_serve(start.after_all(played).pieces, 2)
  expect fewest_strokes(start, 2, 3) == 3
}

test "an order with a shortcut is turned down" {
  start = Griddle(:high, notation.read_pieces("roti 8 A3, egg 4 E3") else panic("no pieces"))
  par = each(2, 3)
  expect surely_needs_par(start, Brief { par, plates: 2, flame: :high, fillings: [:egg] })
    == (par == 2)
}
