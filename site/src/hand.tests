import sim { always }
import test_tabs { BrowserTab, css, wait }
import ./player {
  chop, dish, hold, locate, open_stall, pick, point, said, said_after_thought, sweep, thinking,
  touch, untouched, written,
}

with test_tabs

test "a touch that's interrupted plays nothing, and the next one plays as usual" {
  (from, to, aimed) = each(("A", "A", "Chop column A"), ("C3", "C1", "Sweep rows 1–3 onto 1"))
  tab = open_stall()
  tab.resize(390, 800)
  touch(tab, from, to)
  expect said(tab) == aimed
  tab.cancel_touch()
  expect said(tab) == untouched and tab.count(css(".beat")) == 0
  touch(tab, from, to)
  tab.finger_up()
  expect tab.count(css(".beat")) == 1 and tab.attribute(css(".beat"), "data-tip") == aimed
}

test "the right button doesn't grip the blades" {
  tab = open_stall()
  point(tab, "A")
  tab.right_click(css("#griddle"))
  expect said(tab) == "Chop column A" and tab.count(css(".beat")) == 0
  chop(tab, "A")
  expect tab.texts(css(".beat")) == ["A"]
}

test "a drag that's let go off the griddle plays nothing" {
  tab = open_stall()
  hold(tab, "C3", "E3")
  expect said(tab) == "Sweep columns C–E onto E"
  (x, y) = locate(tab, "E3")
  tab.point_at(css("#griddle"), x + 150.0, y)
  tab.pointer_up()
  expect said(tab) == untouched and tab.count(css(".beat")) == 0
}

test "scrolling the griddle under a button that's held plays nothing, and the next drag plays" {
  set_time_limit(120s)
  place = each("C1", "C", "1")
  tab = open_stall("/?order=egg")
  tab.resize(1280, 400)
  hold(tab, place, place)
  tab.press("down")
  wait(500ms)
  tab.pointer_up()
  expect tab.bounding_box(css("h1")).y < 0.0 and tab.count(css(".beat")) == 0
  sweep(tab, "A3", "C3")
  expect tab.count(css(".beat")) == 1
}

test "a pointer that leaves the griddle takes its aim with it" {
  tab = open_stall()
  point(tab, "A")
  expect said(tab) == "Chop column A"
  tab.hover(css("h1"))
  tab.press("enter")
  expect said(tab) == untouched and tab.count(css(".beat")) == 0
}

test "a drag goes on when another pointer is interrupted, as a resting palm is" {
  tab = open_stall()
  touch(tab, "C3", "C1")
  tab.fire_event(css("#griddle"), "pointercancel")
  tab.finger_up()
  expect tab.texts(css(".beat")) == ["1"]
}

test "only the pointer that holds the blades can change, play or drop their stroke" {
  set_time_limit(120s)
  (from, to, aimed) = each(("A", "A", "Chop column A"), ("C3", "C1", "Sweep rows 1–3 onto 1"))
  tab = open_stall()
  touch(tab, from, to)
  for event in ["pointerdown", "pointermove", "pointerup", "pointerleave", "pointercancel"] {
    tab.fire_event(css("#griddle"), event)
    expect (event, said(tab), tab.count(css(".beat"))) == (event, aimed, 0)
  }

  tab.finger_up()
  expect tab.name_of(css(".beat")) == aimed
}

fn shows_hint(tab: BrowserTab) -> Bool {
  said(tab).starts_with("Try this") or said(tab).starts_with("No quick finish")
}

test "a stroke is played while the head cook thinks, and then her hint never comes" {
  set_time_limit(120s)
  tab = open_stall("/?order=special&strokes=s32")
  tab.click("Hint")
  expect said(tab) == thinking
  chop(tab, "A")
  expect tab.texts(css(".beat")) == ["3", "A"] and said(tab) != thinking
  always(() => not shows_hint(tab), () => wait(6s))
  tab.click("Hint")
  expect said_after_thought(tab) == "No quick finish from here. Undo 1 stroke and ask again."
}

type Change = stroke | stroke_and_undo | undo | start_over | menu | back

test "a hint doesn't outlive its game, however that changes, and whether or not it had come" {
  set_time_limit(120s)
  change = Change.all[each(0..Change.all.size)]
  tab = open_stall()
  pick(tab, dish("Egg kottu"))
  for key in ["b", "b", "enter", "h"] { tab.press(key) }
  expect said(tab) == thinking
  if each(false, true) { expect said_after_thought(tab).starts_with("Try this") }

  match change {
    :stroke => for key in ["a", "enter"] { tab.press(key) }
    :stroke_and_undo => for key in ["a", "enter", "z"] { tab.press(key) }
    :undo => tab.click("Undo")
    :start_over => tab.click("Start over")
    :menu => pick(tab, dish("Low on gas"))
    :back => tab.back()
  }

  always(() => not shows_hint(tab) and said(tab) != thinking, () => wait(1s))
}

test "a hint that comes during a drag leaves the drag alone" {
  tab = open_stall("/?order=egg&strokes=sB1")
  tab.click("Hint")
  hold(tab, "C3", "C1")
  wait(1s)
  expect said(tab) == "Sweep rows 1–3 onto 1"
  tab.pointer_up()
  expect tab.texts(css(".beat")) == ["B", "1"]
}

test "a pinch plays the first finger's sweep, once that finger lifts" {
  set_time_limit(120s)
  tab = open_stall("/?order=special", screen: (390, 664), has_touch: true)
  (x, y) = locate(tab, "C3")
  for finger in 1..=2 { tab.finger_down(css("#griddle"), x, y, finger: finger) }
  for (finger, place) in [(1, "B3"), (2, "E3")] {
    tab.finger_move(css("#griddle"), locate(tab, place).0, y, finger: finger)
  }

  tab.finger_up(finger: 2)
  expect written(tab) == ""
  tab.finger_up(finger: 1)
  expect written(tab) == "sB1"
}

test "a drag that goes back to where it began costs nothing" {
  tab = open_stall()
  hold(tab, "C3", "D3")
  expect said(tab) == "Sweep columns C–E onto D"
  point(tab, "C3")
  tab.pointer_up()
  expect said(tab) == untouched
}

test "a second finger doesn't disturb the first" {
  tab = open_stall()
  (x, y) = locate(tab, "C")
  (other_x, other_y) = locate(tab, "A")
  tab.finger_down(css("#griddle"), x, y)
  tab.finger_down(css("#griddle"), other_x, other_y, finger: 2)
  tab.finger_move(css("#griddle"), other_x, other_y + 200.0, finger: 2)
  tab.finger_up(finger: 2)
  expect said(tab) == "Chop column C"
  tab.finger_up()
  expect said(tab) == "Served in 1 stroke, like the head cook!"
}

test "a hint costs no stroke, and lasts until the griddle changes" {
  tab = open_stall()
  tab.click("Hint")
  expect said(tab) == "Try this: Chop column C." and tab.count(css(".beat")) == 0
  chop(tab, "A")
  expect said(tab) == "It's all cooked. Now make 2 matching heaps."
  for _ in 0..4 { chop(tab, "A") }
  tab.click("Hint")
  expect said_after_thought(tab) == "No quick finish from here. Undo 5 strokes and ask again."
}
