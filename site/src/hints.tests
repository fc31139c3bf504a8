import random
import ./daily
import ./helpers { dated }
import ./notation { write_strokes }
import ./orders { steps, twelve }
import ./par { Course, fewest_strokes }

test "doing as the hints say serves any order, after a stroke of the player's own" {
  set_time_limit(120s)
  order = twelve[each(0..twelve.size)]
  var played = order.recipe[..order.par() / 2] + steps("s41")
  for _ in 0..=order.par() {
    if order.is_served_by(played) { break }
    match for_game(order, played) {
      :play(stroke) => played.push(stroke)
      :go_back(count) => played.truncate(played.size - count)
    }
  }

  expect order.is_served_by(played)
}

test "a finish that isn't in the recipe is found, and burned food has none" {
  expect for_game(twelve[1], steps("sB1-sC2")) == :play(steps("x3")[0])
  expect for_game(twelve[1], steps("sC2-xA-xA-xA")) == :go_back(3)
}

test "off the recipe, a hint begins the shortest finish, if that's within par or three strokes" {
  set_time_limit(120s)
  order = twelve[each(2, 3, 4)]
  stroke = strokes.all[each(0..strokes.all.size)]
  if stroke == order.recipe[0] { return }
  griddle = order.start.after(stroke)
  limit = max(order.par() - 1, 3)
  shortest = fewest_strokes(griddle, order.plates, limit)
  match for_game(order, [stroke]) {
    :play(next) => expect fewest_strokes(griddle.after(next), order.plates, limit - 1)
        .map(count => count + 1)
      == (shortest else 0)
    :go_back(count) => expect shortest is none and count == 1
  }
}

fn hinted(id: Str, game: Str) -> Text {
  order = twelve.first_where(order => order.id == id) else panic("the test's order is misspelled")
  match for_game(order, if game.is_empty() { [] } else { steps(game) }) {
    :play(stroke) => write_strokes([stroke])
    :go_back(count) => "undo {count}"
  }
}

test "a player who's on course for par is told a stroke that leads there" {
  set_time_limit(120s)
  expect hinted("special", "s32") is "sB1" | "sB2"
  expect hinted("cricket", "x2") is "sB3" | "sC2" | "sD2" | "sD3"
  expect hinted("cricket", "") == "xE"
}

test "a player who's stuck is sent back no further than par needs" {
  set_time_limit(120s)
  expect hinted("special", "s32-sB1-sC2-xA-xA-xA") == "undo 4"
  expect hinted("special", "s32-xA") == "undo 1"
  expect hinted("egg", "sC2-xA-xA-xA") == "undo 3"
}

// Checks a game's hint against the rule, and against a search of every game.
fn expect_right_hint(order: Order, course: Course, played: [Stroke]) {
  game = "{order.id} {write_strokes(played)}"
  hint = for_game(order, played)
  if course.has(played) {
    expect (game, hint is :play(next) and course.has(played + [next])) == (game, true)
    if order.recipe.starts_with(played) { expect hint == :play(order.recipe[played.size]) }
    return
  }

  griddle = order.start.after_all(played)
  if fewest_strokes(griddle, order.plates, 3) is some(count) {
    rest = if hint is :play(next) {
      fewest_strokes(griddle.after(next), order.plates, 2)
    } else {
      none
    }

    expect (game, rest) == (game, some(count - 1))
  } else {
    var count = 1
    while not course.has(played[..played.size - count]) { count += 1 }
    expect (game, hint) == (game, Hint.go_back(count))
  }
}

fn expect_right_hints(order: Order, seed: Int) {
  course = Course(order)
  expect course.has([])
  for played in course.games { expect_right_hint(order, course, played) }

  var dice = random.new(u64(seed))
  for _ in 0..20 {
    var played = copy course.games[dice.below(course.games.size)]
    for _ in 0..=dice.below(3) { played.push(strokes.all[dice.below(strokes.all.size)]) }
    if order.until_served(played) == played and not order.is_served_by(played) {
      expect_right_hint(order, course, played)
    }
  }
}

test "every griddle that can make par is hinted toward it, and so are games that stray from one" {
  set_time_limit(240s)
  index = each(0..twelve.size)
  expect_right_hints(twelve[index], index)
}

test "a week of daily orders is hinted in the same way" {
  set_time_limit(240s)
  day = each(1..=7)
  expect_right_hints(daily.order_on(dated("2027-03-0{day}")), day)
}
