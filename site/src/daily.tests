import codec
import sha256
import time
import ./grid { Square }
import ./helpers { dated }
import ./orders { twelve }
import ./par { fewest_strokes }

// The date on which a page is first used.
pub fn day_of(page: Int) -> Day {
  days.first_day.plus_days(page) else panic("there's no such page")
}

test "the book never changes, since a date's order is the same whenever it's opened" {
  expect pages.size == days.book_size
  expect codec.hex(sha256.sha256(book))
    == "9a999835b66d2616c841981bff3c00261e2f0f183ab0cddaf13c12a76e129283"
}

test "each daily order can be served in its weekday's par, and in no fewer strokes" {
  set_time_limit(240s)
  week = each(0..days.book_size / 7)
  for page in 7 * week..7 * week + 7 {
    order = order_on(day_of(page))
    par = days.par_on(day_of(page))
    expect (order.id, order.par(), order.is_served_by(order.recipe)) == (order.id, par, true)
    expect (order.id, fewest_strokes(order.start, order.plates, par - 1)) == (order.id, none)
  }
}

test "each has roti and something else, for two to six plates, and is no larger than the special" {
  for page in 0..days.book_size {
    order = order_on(day_of(page))
    portions = order.portions()
    expect portions.size >= 2 and portions[0].ingredient == :roti and 2 <= order.plates <= 6
    expect order.start.pieces.sum(piece => piece.bites) <= 24
  }
}

// A month may begin on any page, and may run over the book's end.
test "any 28 days in a row use each ingredient, each flame and each number of plates" {
  all = List.filled_by(days.book_size + 27, page => order_on(day_of(page)))
  for first in 0..days.book_size {
    month = all[first..first + 28]
    kinds = month.flat_map(order => order.start.pieces.map(piece => piece.ingredient))
    expect (first, Set.of(kinds).size) == (first, 5)
    expect (first, Set.of(month.map(order => order.start.flame)).size) == (first, 3)
    expect (first, Set.of(month.map(order => order.plates)).size) == (first, 5)
  }
}

// The eight ways to turn and mirror a square's place.
fn images_of(square: Square) -> List<(Int, Int)> {
  (x, y) = (square.column - 2, square.row - 2)
  [(x, y), (-y, x), (-x, -y), (y, -x), (-x, y), (y, x), (x, -y), (-y, -x)]
}

// This is the same for orders whose food lies alike, even under another flame or for other plates.
fn shape_of(order: Order) -> Text {
  images = List.filled_by(8, way => {
    placed = order.start.pieces.map(piece => {
      (x, y) = images_of(piece.square)[way]
      "{piece.ingredient.name} {piece.bites} {x} {y}"
    })

    placed.sorted().join(",")
  })

  images.sorted()[0]
}

test "no page repeats another or one of the twelve, even turned or mirrored" {
  all = twelve + List.filled_by(days.book_size, page => order_on(day_of(page)))
  expect Set.of(all.map(shape_of)).size == 12 + days.book_size

  turned = Order { ..twelve[2], start: orders.lay(:low, "leek 2 A5, roti 8 C1, egg 4 E3") }
  mirrored = Order { ..twelve[2], start: orders.lay(:low, "roti 8 E3, egg 4 C1, leek 2 A5") }
  expect shape_of(turned) == shape_of(twelve[2]) and shape_of(mirrored) == shape_of(twelve[2])
}

test "any date's order is named by the date, and has its weekday's par" (drawn: u16) {
  for day in [day_of(Int(drawn) * 44), dated("9999-12-31")] {
    order = order_on(day)
    expect time.Date.parse(order.id) == day and order.par() == days.par_on(day)
  }
}

expect dish_of(twelve[1].start.pieces) == "Egg kottu"
expect dish_of(twelve[3].start.pieces) == "Leek and carrot"
expect dish_of(twelve[11].start.pieces) == "Mixed kottu"
