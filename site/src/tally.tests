import test_tabs { css, role, wait }
import ./player { beat, open_stall, said, said_after_thought, thinking, untouched, written }

with test_tabs

test "the keyboard can find out how far each sweep reached, as the mouse can" {
  tab = open_stall("/?order=low&strokes=sC1-sC2")
  tab.focus("Hint")
  for described in ["Sweep columns B–D onto C", "Sweep columns A–E onto C"] {
    tab.press("tab")
    wait(500ms)
    expect tab.texts(role(:tooltip)) == [described]
  }

  tab.hover(css(".beat:first-child"))
  wait(500ms)
  expect tab.texts(role(:tooltip)) == ["Sweep columns B–D onto C"]
}

test "a stroke's tooltip doesn't get in the way of the buttons that it covers" {
  tab = open_stall("/?order=special&strokes=sC1-sC2")
  tab.hover(css(".beat:first-child"))
  wait(500ms)
  (tip, button) = (tab.bounding_box(role(:tooltip)), tab.bounding_box("Start over"))
  expect tip.x < button.x + button.width - 10.0 < tip.x + tip.width
  tab.point_at("Start over", button.width - 10.0, tip.y + 5.0 - button.y)
  tab.pointer_down()
  tab.pointer_up()
  expect tab.count(css(".beat")) == 0
}

test "Delete and Backspace take out the stroke that has the focus, until none is left" {
  set_time_limit(120s)
  tab = open_stall("/?order=plain&strokes=xA-xE-xA")
  tab.click("Hint")
  expect said_after_thought(tab) == "Try this: Chop row 3."
  for _ in 0..3 { tab.press("tab") }
  tab.press("delete")
  expect written(tab) == "xA-xE" and said(tab) == "It's all cooked. Now make 2 matching heaps."
  expect tab.name_of(css(":focus")) == "Chop column E"
  tab.press("backspace")
  expect written(tab) == "xA"
  tab.press("delete")
  expect written(tab) == "" and said(tab) == untouched and tab.texts(css(".total")) == ["★ 0"]
  tab.press("delete")
  tab.press("z")
  expect written(tab) == "xA"
}

test "the focus goes to the stroke that's now in that place, or else to the last" {
  set_time_limit(120s)
  (game, number, focused) = each(
    ("xA-xE-xB", 1, "Chop column E"),
    ("xA-xE-xB", 2, "Chop column B"),
    ("xA-sB1-xC-xE", 2, "Chop column C"),
  )

  tab = open_stall("/?order=plain&strokes={game}")
  tab.press_in(beat(number), "backspace")
  expect tab.name_of(css(":focus")) == focused
}

test "taking a stroke out drops the aim and a hint that's still to come" {
  (key, before) = each(("b", "Chop column B"), ("h", thinking))
  tab = open_stall("/?order=plain&strokes=xA-xE")
  tab.press_in(beat(1), key)
  expect said(tab) == before
  tab.press("delete")
  wait(1s)
  expect written(tab) == "xE" and said(tab) == "It's all cooked. Now make 2 matching heaps."
}

test "Delete and Backspace do nothing while no stroke has the focus" {
  tab = open_stall("/?order=plain&strokes=xA-xE")
  for key in ["delete", "backspace"] { tab.press_in("Undo", key) }
  expect written(tab) == "xA-xE"
}
