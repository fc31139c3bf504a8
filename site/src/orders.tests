test "each recipe serves its order, on its last stroke and no sooner" {
  order = twelve[each(0..twelve.size)]
  for count in 0..=order.par() {
    expect order.is_served_by(order.recipe[..count]) == (count == order.par())
  }
}

test "a served heap holds just the portions that its order lists" {
  order = twelve[each(0..twelve.size)]
  for heap in servings.heaps(order.start.after_all(order.recipe).pieces) {
    expect order.portions().all(portion => amount(heap.pieces, portion.ingredient) == portion.bites)
    expect heap.pieces.sum(piece => piece.bites) == order.portions().sum(portion => portion.bites)
  }
}

test "no two orders share an id" {
  expect Set.of(twelve.map(order => order.id)).size == twelve.size
}

test "a game without a stroke ends where the others serve the order" {
  plain = twelve[0]
  expect plain.game_without(steps("xA"), 0).is_empty()
  expect plain.game_without(steps("xA-xE-xB"), 1) == steps("xA-xB")

  // The sweep took the roti off column C, so the chop missed it.
  expect plain.game_without(steps("sB1-xC-xA-xE"), 0) == steps("xC")
}

// Tries each stroke but the skipped one, as a player would. A served order takes no more.
fn played_by_hand(order: Order, tried: [Stroke], skipped: Int? = none) -> List<Stroke> {
  var game = List<Stroke>()
  for i, stroke in tried {
    if skipped != i and not order.is_served_by(game) { game.push(stroke) }
  }

  game
}

test "taking out any stroke of a recipe with two slips gives the game that skips it" (
  slip: u8,
  place: u8,
  last_slip: u8,
) {
  set_time_limit(120s)
  for order in twelve {
    var tried = copy order.recipe
    tried.insert(Int(place) % order.par(), strokes.all[Int(slip) % strokes.all.size])
    tried.push(strokes.all[Int(last_slip) % strokes.all.size])
    game = played_by_hand(order, tried)
    for index in 0..game.size {
      expect order.game_without(game, index) == played_by_hand(order, game, skipped: index)
    }
  }
}
