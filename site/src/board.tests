import test_tabs { BrowserTab, TestColor, wait }
import ./grid { squares }
import ./notation { write_strokes }
import ./orders { twelve }
import ./player { chop, color_of, colors_at, drawn_in_row, open_stall, sweep }

with test_tabs

// A point on the lower rim of each plate, for a table that's laid for so many.
table plate_rims(count: Int) -> List<(Int, Int)> {
  2    => [(221, 546), (506, 546)]
  3    => [(174, 504), (364, 504), (554, 504)]
  4    => [(244, 426), (484, 426), (244, 640), (484, 640)]
  5    => [(172, 417), (364, 417), (556, 417), (268, 631), (460, 631)]
  6    => [(172, 417), (364, 417), (556, 417), (172, 631), (364, 631), (556, 631)]
  else => []
}

test "a served order is shown on as many plates as it has servings" {
  set_time_limit(120s)
  (index, plates) = each((1, 2), (5, 3), (4, 4), (9, 5), (7, 6))
  tab = open_stall("/?order={twelve[index].id}&strokes={write_strokes(twelve[index].recipe)}")
  wait(1500ms)
  china = TestColor { r: 244, g: 239, b: 228, a: 255 }
  expect colors_at(tab, plate_rims(plates)) == List.filled(plates, china)
}

// Which points of the green tag on C3 have the white ink of its number.
fn ink_on_tag(tab: BrowserTab) -> List<Bool> {
  wait(1s)
  points = List.filled_by(35, i => (380 + i % 5 * 2, 389 + i / 5 * 2))
  colors_at(tab, points).map(color => color.r > 150)
}

test "the number on a piece's tag stays the same as the piece cooks" {
  set_time_limit(120s)
  tab = open_stall("/?order=plain&strokes=xA")
  first = ink_on_tag(tab)
  expect first.has(true) and first.has(false)
  chop(tab, "A")
  expect ink_on_tag(tab) == first
}

test "the squares that glow are the ones that the order's flame heats" {
  set_time_limit(120s)
  (id, glowing) =
    each(("low", "C3"), ("carrot", "C2 B3 C3 D3 C4"), ("egg", "B2 C2 D2 B3 C3 D3 B4 C4 D4"))

  tab = open_stall("/?order={id}")
  wait(500ms)
  lit = squares.map(square => square.name()).filter(place => {
    color = color_of(tab, place)
    color.r > 150 and color.g < 100
  })

  expect lit.join(" ") == glowing
}

fn hex(color: TestColor) -> Text { "#{color.r.hex(2)}{color.g.hex(2)}{color.b.hex(2)}" }

test "each ingredient is drawn in its own colors" {
  set_time_limit(120s)
  tab = open_stall("/?order=special")
  wait(500ms)
  expect ["A1", "E1", "A5", "E5"].map(place => hex(color_of(tab, place)))
    == ["#ff9d14", "#dff5c4", "#ffd0a0", "#f5433f"]
}

test "an egg's yolk changes color once it's cooked, and again once it's burned" {
  set_time_limit(120s)
  (played, yolk) =
    each(("s41-s51", "#ff9d14"), ("s41-x3-s51", "#ffcb2e"), ("s41-x3-x3-x3-s51", "#57463c"))
  tab = open_stall("/?order=three&strokes={played}")
  wait(500ms)
  expect hex(color_of(tab, "B5")) == yolk
}

// Burned food is a dark brown and carrot is orange. The iron under them is red, a tag is black,
// green, pink or white, and smoke is a lighter gray.
fn is_burned_food_or_carrot(color: TestColor) -> Bool {
  is_burned = 10 <= color.r <= 90 and color.r >= color.g >= color.b and color.r - color.b <= 30
  is_burned and color.b < 55 or color.r > 150 and 65 < color.g < 190 and color.b < 70
}

test "most of what shows of a big heap is food" {
  set_time_limit(120s)
  tab = open_stall("/?order=special&strokes=s32-sC2-xC-x3-xB-xD-x2-x4-sC2-s32")
  wait(500ms)
  grid = List.filled_by(169, i => (i % 13 * 8 - 48, i / 13 * 8 - 48))
  heap = grid.filter(((x, y)) => x * x + y * y <= 50 * 50).map(((x, y)) => (364 + x, 364 + y))
  expect colors_at(tab, heap).count(is_burned_food_or_carrot) * 3 > heap.size * 2
}

test "the center of the griddle glows, and its corners don't" {
  tab = open_stall()
  wait(500ms)
  expect color_of(tab, "C2").r > 150
  expect color_of(tab, "B1").r < 70 and color_of(tab, "B2").r < 70
}

test "the canvas shows the food where the strokes leave it" {
  tab = open_stall()
  expect drawn_in_row(tab, 3) == "C3"
  sweep(tab, "C3", "C1")
  chop(tab, "C")
  expect drawn_in_row(tab, 1) == "B1 D1" and drawn_in_row(tab, 3) == ""
  tab.click("Undo")
  expect drawn_in_row(tab, 1) == "C1"
}
