import test_tabs { css, wait }
import ./player {
  chop, color_of, drawn_in_row, hold, locate, open_stall, point, said, said_after_thought, sweep,
  untouched,
}

with test_tabs

test "the center of the griddle glows, and its corners don't" {
  tab = open_stall()
  wait(500ms)
  expect color_of(tab, "C2").r > 150
  expect color_of(tab, "B1").r < 70 and color_of(tab, "B2").r < 70
}

test "one chop serves the first order, and then the blades rest" {
  tab = open_stall()
  point(tab, "C")
  expect said(tab) == "Chop column C" and not tab.is_visible("Next order")
  chop(tab, "C")
  chop(tab, "B")
  expect said(tab) == "Served in 1 stroke, like the head cook!"
  tab.click("Next order")
  expect said(tab) == untouched and tab.is_disabled("Undo")
}

test "the canvas shows the food where the strokes leave it" {
  tab = open_stall()
  expect drawn_in_row(tab, 3) == "C3"
  sweep(tab, "C3", "C1")
  chop(tab, "C")
  expect drawn_in_row(tab, 1) == "B1 D1" and drawn_in_row(tab, 3) == ""
  tab.click("Undo")
  expect drawn_in_row(tab, 1) == "C1"
}

test "a burn can be undone, and so can starting over" {
  tab = open_stall()
  for _ in 0..5 { chop(tab, "A") }
  expect said(tab) == "Aiyo! Burned roti can't be served. Undo, or start over."
  tab.click("Start over")
  expect said(tab) == untouched
  tab.click("Undo")
  tab.click("Undo")
  expect said(tab) == "It's all cooked. Now make 2 matching heaps."
}

test "a drag that goes back to where it began costs nothing" {
  tab = open_stall()
  hold(tab, "C3", "D3")
  expect said(tab) == "Sweep columns C–E onto D"
  point(tab, "C3")
  tab.pointer_up()
  expect said(tab) == untouched
}

test "a second finger doesn't disturb the first" {
  tab = open_stall()
  (x, y) = locate(tab, "C")
  (other_x, other_y) = locate(tab, "A")
  tab.finger_down(css("#griddle"), x, y)
  tab.finger_down(css("#griddle"), other_x, other_y, finger: 2)
  tab.finger_move(css("#griddle"), other_x, other_y + 200.0, finger: 2)
  tab.finger_up(finger: 2)
  expect said(tab) == "Chop column C"
  tab.finger_up()
  expect said(tab) == "Served in 1 stroke, like the head cook!"
}

test "a hint costs no stroke, and lasts until the griddle changes" {
  tab = open_stall()
  tab.click("Hint")
  expect said(tab) == "Try this: Chop column C." and tab.count(css(".beat")) == 0
  chop(tab, "A")
  expect said(tab) == "It's all cooked. Now make 2 matching heaps."
  for _ in 0..4 { chop(tab, "A") }
  tab.click("Hint")
  expect said_after_thought(tab) == "No quick finish from here. Undo 5 strokes and ask again."
}

test "the page fits a phone, a tablet and a small laptop" {
  set_time_limit(120s)
  tab = open_stall("/?order=special&strokes=sB1-s32-xC-x3-sC2-xC")
  for width in [320, 390, 720, 1060] {
    tab.resize(width, 800)
    expect not tab.overflows_horizontally(css("html"))
      and not tab.overflows_horizontally(css(".heaps"))
  }
}

test "random clicks never break the page" {
  set_time_limit(120s)
  open_stall("/?order=egg&strokes=sC2-xC").run_random_steps(40)
}
