import test_tabs { BrowserTab, css }
import ./player { chop, hold, locate, open_stall, point, said, untouched }

with test_tabs

fn touch(tab: BrowserTab, from: Str, to: Str) {
  (x, y) = locate(tab, from)
  tab.finger_down(css("#griddle"), x, y)
  (to_x, to_y) = locate(tab, to)
  tab.finger_move(css("#griddle"), to_x, to_y)
}

test "a touch that's interrupted plays nothing, and the next one plays as usual" {
  (from, to, aimed) = each(("A", "A", "Chop column A"), ("C3", "C1", "Sweep rows 1–3 onto 1"))
  tab = open_stall()
  tab.resize(390, 800)
  touch(tab, from, to)
  expect said(tab) == aimed
  tab.cancel_touch()
  expect said(tab) == untouched and tab.count(css(".beat")) == 0
  touch(tab, from, to)
  tab.finger_up()
  expect tab.count(css(".beat")) == 1 and tab.attribute(css(".beat"), "data-tip") == aimed
}

test "the right button doesn't grip the blades" {
  tab = open_stall()
  point(tab, "A")
  tab.right_click(css("#griddle"))
  expect said(tab) == "Chop column A" and tab.count(css(".beat")) == 0
  chop(tab, "A")
  expect tab.texts(css(".beat")) == ["A"]
}

test "a drag that's let go off the griddle plays nothing" {
  tab = open_stall()
  hold(tab, "C3", "E3")
  expect said(tab) == "Sweep columns C–E onto E"
  (x, y) = locate(tab, "E3")
  tab.point_at(css("#griddle"), x + 150.0, y)
  tab.pointer_up()
  expect said(tab) == untouched and tab.count(css(".beat")) == 0
}

test "a pointer that leaves the griddle takes its aim with it" {
  tab = open_stall()
  point(tab, "A")
  expect said(tab) == "Chop column A"
  tab.hover(css("h1"))
  tab.press("enter")
  expect said(tab) == untouched and tab.count(css(".beat")) == 0
}

test "a drag goes on when another pointer is interrupted, as a resting palm is" {
  tab = open_stall()
  touch(tab, "C3", "C1")
  tab.fire_event(css("#griddle"), "pointercancel")
  tab.finger_up()
  expect tab.texts(css(".beat")) == ["1"]
}

test "only the pointer that holds the blades can change, play or drop their stroke" {
  set_time_limit(120s)
  (from, to, aimed) = each(("A", "A", "Chop column A"), ("C3", "C1", "Sweep rows 1–3 onto 1"))
  tab = open_stall()
  touch(tab, from, to)
  for event in ["pointerdown", "pointermove", "pointerup", "pointerleave", "pointercancel"] {
    tab.fire_event(css("#griddle"), event)
    expect (event, said(tab), tab.count(css(".beat"))) == (event, aimed, 0)
  }

  tab.finger_up()
  expect tab.name_of(css(".beat")) == aimed
}
