import ./helpers { moves }
import ./orders { menu }

test "doing as the hints say serves any order, after a stroke of the player's own" {
  set_time_limit(120s)
  order = menu[each(0..menu.size)]
  var played = order.recipe[..order.par() / 2] + moves("s41")
  for _ in 0..=order.par() {
    if order.is_served_by(played) { break }
    match for_game(order, played) {
      :play(stroke) => played.push(stroke)
      :go_back(count) => played.truncate(played.size - count)
    }
  }

  expect order.is_served_by(played)
}

test "a finish that isn't in the recipe is found, and burned food has none" {
  expect for_game(menu[1], moves("sB1-sC2")) == :play(moves("x3")[0])
  expect for_game(menu[1], moves("sC2-xA-xA-xA")) == :go_back(3)
}
