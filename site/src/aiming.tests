import test_tabs { css, wait }
import ./player { chop, hold, locate, open_stall, point, said, sweep, touch, untouched, written }

with test_tabs

test "a touch that's interrupted plays nothing, and the next one plays as usual" {
  (from, to, aimed) = each(("A", "A", "Chop column A"), ("C3", "C1", "Sweep rows 1–3 onto 1"))
  tab = open_stall()
  tab.resize(390, 800)
  touch(tab, from, to)
  expect said(tab) == aimed
  tab.cancel_touch()
  expect said(tab) == untouched and tab.count(css(".beat")) == 0
  touch(tab, from, to)
  tab.finger_up()
  expect tab.count(css(".beat")) == 1 and tab.attribute(css(".beat"), "data-tip") == aimed
}

test "the right button doesn't grip the blades" {
  tab = open_stall()
  point(tab, "A")
  tab.right_click(css("#griddle"))
  expect said(tab) == "Chop column A" and tab.count(css(".beat")) == 0
  chop(tab, "A")
  expect tab.texts(css(".beat")) == ["A"]
}

test "a drag that's let go off the griddle plays nothing" {
  tab = open_stall()
  hold(tab, "C3", "E3")
  expect said(tab) == "Sweep columns C–E onto E"
  (x, y) = locate(tab, "E3")
  tab.point_at(css("#griddle"), x + 150.0, y)
  tab.pointer_up()
  expect said(tab) == untouched and tab.count(css(".beat")) == 0
}

test "scrolling the griddle under a button that's held plays nothing, and the next drag plays" {
  set_time_limit(120s)
  place = each("C1", "C", "1")
  tab = open_stall("/?order=egg")
  tab.resize(1280, 400)
  hold(tab, place, place)
  tab.press("down")
  wait(500ms)
  tab.pointer_up()
  expect tab.bounding_box(css("h1")).y < 0.0 and tab.count(css(".beat")) == 0
  sweep(tab, "A3", "C3")
  expect tab.count(css(".beat")) == 1
}

test "a pointer that leaves the griddle takes its aim with it" {
  tab = open_stall()
  point(tab, "A")
  expect said(tab) == "Chop column A"
  tab.hover(css("h1"))
  tab.press("enter")
  expect said(tab) == untouched and tab.count(css(".beat")) == 0
}

test "a drag goes on when another pointer is interrupted, as a resting palm is" {
  tab = open_stall()
  touch(tab, "C3", "C1")
  tab.fire_event(css("#griddle"), "pointercancel")
  tab.finger_up()
  expect tab.texts(css(".beat")) == ["1"]
}

test "only the pointer that holds the blades can change, play or drop their stroke" {
  set_time_limit(120s)
  (from, to, aimed) = each(("A", "A", "Chop column A"), ("C3", "C1", "Sweep rows 1–3 onto 1"))
  tab = open_stall()
  touch(tab, from, to)
  for event in ["pointerdown", "pointermove", "pointerup", "pointerleave", "pointercancel"] {
    tab.fire_event(css("#griddle"), event)
    expect (event, said(tab), tab.count(css(".beat"))) == (event, aimed, 0)
  }

  tab.finger_up()
  expect tab.name_of(css(".beat")) == aimed
}

test "a pinch plays the first finger's sweep, once that finger lifts" {
  set_time_limit(120s)
  tab = open_stall("/?order=special", screen: (390, 664), has_touch: true)
  (x, y) = locate(tab, "C3")
  for finger in 1..=2 { tab.finger_down(css("#griddle"), x, y, finger: finger) }
  for (finger, place) in [(1, "B3"), (2, "E3")] {
    tab.finger_move(css("#griddle"), locate(tab, place).0, y, finger: finger)
  }

  tab.finger_up(finger: 2)
  expect written(tab) == ""
  tab.finger_up(finger: 1)
  expect written(tab) == "sB1"
}

test "a drag that goes back to where it began costs nothing" {
  tab = open_stall()
  hold(tab, "C3", "D3")
  expect said(tab) == "Sweep columns C–E onto D"
  point(tab, "C3")
  tab.pointer_up()
  expect said(tab) == untouched
}

test "a second finger doesn't disturb the first" {
  tab = open_stall()
  (x, y) = locate(tab, "C")
  (other_x, other_y) = locate(tab, "A")
  tab.finger_down(css("#griddle"), x, y)
  tab.finger_down(css("#griddle"), other_x, other_y, finger: 2)
  tab.finger_move(css("#griddle"), other_x, other_y + 200.0, finger: 2)
  tab.finger_up(finger: 2)
  expect said(tab) == "Chop column C"
  tab.finger_up()
  expect said(tab) == "Served in 1 stroke, like the head cook!"
}
