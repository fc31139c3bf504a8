import test_tabs { BrowserTab, css, role, wait }
import ./player {
  beat, chop, current_dish, dish, open_stall, pick, point, said, said_after_thought, thinking,
  untouched, written,
}

with test_tabs

test "the keyboard can find out how far each sweep reached, as the mouse can" {
  tab = open_stall("/?order=low&strokes=sC1-sC2")
  tab.focus("Hint")
  for described in ["Sweep columns B–D onto C", "Sweep columns A–E onto C"] {
    tab.press("tab")
    wait(500ms)
    expect tab.texts(role(:tooltip)) == [described]
  }

  tab.hover(beat(1))
  wait(500ms)
  expect tab.texts(role(:tooltip)) == ["Sweep columns B–D onto C"]
}

test "a stroke's tooltip doesn't get in the way of the buttons that it covers" {
  tab = open_stall("/?order=special&strokes=sC1-sC2")
  tab.hover(beat(1))
  wait(500ms)
  (tip, button) = (tab.bounding_box(role(:tooltip)), tab.bounding_box("Start over"))
  expect tip.x < button.x + button.width - 10.0 < tip.x + tip.width
  tab.point_at("Start over", button.width - 10.0, tip.y + 5.0 - button.y)
  tab.pointer_down()
  tab.pointer_up()
  expect tab.count(css(".beat")) == 0
}

test "Delete and Backspace take out the stroke that has the focus, until none is left" {
  set_time_limit(120s)
  tab = open_stall("/?order=plain&strokes=xA-xE-xA")
  tab.click("Hint")
  expect said_after_thought(tab) == "Try this: Chop row 3."
  for _ in 0..3 { tab.press("tab") }
  tab.press("delete")
  expect written(tab) == "xA-xE" and said(tab) == "It's all cooked. Now make 2 matching heaps."
  expect tab.name_of(css(":focus")) == "Chop column E"
  tab.press("backspace")
  expect written(tab) == "xA"
  tab.press("delete")
  expect written(tab) == "" and said(tab) == untouched and tab.texts(css(".total")) == ["★ 0"]
  tab.press("delete")
  tab.press("z")
  expect written(tab) == "xA"
}

test "the focus goes to the stroke that's now in that place, or else to the last" {
  set_time_limit(120s)
  (game, number, focused) = each(
    ("xA-xE-xB", 1, "Chop column E"),
    ("xA-xE-xB", 2, "Chop column B"),
    ("xA-sB1-xC-xE", 2, "Chop column C"),
  )

  tab = open_stall("/?order=plain&strokes={game}")
  tab.press_in(beat(number), "backspace")
  expect tab.name_of(css(":focus")) == focused
}

test "taking a stroke out drops the aim and a hint that's still to come" {
  (key, before) = each(("b", "Chop column B"), ("h", thinking))
  tab = open_stall("/?order=plain&strokes=xA-xE")
  tab.press_in(beat(1), key)
  expect said(tab) == before
  tab.press("delete")
  wait(1s)
  expect written(tab) == "xE" and said(tab) == "It's all cooked. Now make 2 matching heaps."
}

test "Delete and Backspace do nothing while no stroke has the focus" {
  tab = open_stall("/?order=plain&strokes=xA-xE")
  for key in ["delete", "backspace"] { tab.press_in("Undo", key) }
  expect written(tab) == "xA-xE"
}

fn offer(tab: BrowserTab) -> Text { tab.texts(css(".offer")).join("") }

test "a click on a stroke offers to take it out, and Undo then brings it back" {
  set_time_limit(120s)
  tab = open_stall("/?order=special&strokes=sB1-xE-s32-xC")
  tab.click(beat(2))
  expect offer(tab) == "Stroke 2: Chop column E Take out" and written(tab) == "sB1-xE-s32-xC"
  tab.press("escape")
  expect offer(tab) == ""
  tab.click(beat(2))
  tab.click("Take out")
  expect written(tab) == "sB1-s32-xC" and tab.texts(css(".tally p")) == ["3 strokes · par 6"]
  expect tab.texts(css(".heap", showing: "E3")) == ["E3 4 leek raw 4 chili raw"]
  expect offer(tab) == "" and tab.is_focused(beat(2))
  for game in ["sB1-xE-s32-xC", "sB1-xE-s32"] {
    tab.click("Undo")
    expect written(tab) == game
  }
}

test "opening the offer and closing it leaves a hint, an aim or a replay alone" {
  set_time_limit(120s)
  (key, advice) = each(("h", "Try this: Chop column C."), ("b", "Chop column B"))
  tab = open_stall("/?order=egg&strokes=sC2")
  tab.press(key)
  tab.click(beat(1))
  expect offer(tab) != "" and said(tab) == advice
  tab.press("escape")
  expect offer(tab) == "" and said(tab) == advice
  tab.visit("/?order=egg&strokes=sC2-xC")
  tab.click("Replay")
  tab.click(beat(1))
  expect offer(tab) != "" and tab.is_visible("Stop")
}

test "a click elsewhere or one of the game's keys puts the offer away, and still does its own job" {
  set_time_limit(120s)
  tab = open_stall("/?order=low&strokes=xA-xE-xB")
  for target in [css("h1"), css("#griddle"), beat(1), "Undo"] {
    tab.click(beat(1))
    tab.click(css(".offer span"))
    expect offer(tab) == "Stroke 1: Chop column A Take out"
    tab.click(target)
    expect (target, offer(tab)) == (target, "")
  }

  tab.click(beat(1))
  chop(tab, "D")
  expect offer(tab) == "" and written(tab) == "xA-xE-xD"
  tab.click(beat(1))
  tab.press("b")
  expect offer(tab) == "" and said(tab) == "Chop column B"
}

test "the offer moves to another stroke that's clicked, and goes when Back changes the game" {
  set_time_limit(120s)
  tab = open_stall("/?order=low&strokes=xA-xE")
  pick(tab, dish("Plain, for two"))
  for mark in ["A", "E"] { chop(tab, mark) }
  tab.click(beat(1))
  tab.click(beat(2))
  expect offer(tab) == "Stroke 2: Chop column E Take out"
  tab.back()
  expect tab.is_visible("Low on gas") and offer(tab) == ""
}

test "the offer can be opened, left and taken from the keyboard" {
  set_time_limit(120s)
  tab = open_stall("/?order=low&strokes=xA-xE-xB")
  tab.focus("Hint")
  for key in ["tab", "tab", "enter", "tab"] {
    tab.press(key)
    wait(500ms)
  }

  expect tab.is_focused("Take out") and tab.count(role(:tooltip)) == 0
  tab.press("escape")
  expect offer(tab) == "" and tab.is_focused(beat(2))
  for key in ["space", "tab", each("enter", "space", "delete")] { tab.press(key) }
  expect written(tab) == "xA-xB" and offer(tab) == "" and tab.is_focused(beat(2))
}

test "Enter plays a hinted stroke even if one in the tally has the focus" {
  tab = open_stall("/?order=egg&strokes=sC2")
  tab.press_in(beat(1), "h")
  tab.press("enter")
  expect written(tab) == "sC2-xC" and offer(tab) == ""
}

test "the keys go on working once the only stroke has been taken out by the mouse" {
  tab = open_stall("/?order=plain&strokes=xA")
  tab.click(beat(1))
  tab.click("Take out")
  for key in ["b", "enter"] { tab.press(key) }
  expect written(tab) == "xB"
}

test "Enter on Take out takes the stroke out, though another is hinted or under the mouse" {
  set_time_limit(120s)
  is_hinted = each(true, false)
  tab = open_stall("/?order=egg&strokes=sC2")
  if is_hinted { tab.press("h") }
  tab.click(beat(1))
  if not is_hinted { point(tab, "C") }
  for key in ["tab", "enter"] { tab.press(key) }
  expect written(tab) == "" and said(tab) == untouched and tab.stored(:local, "scores") is none
  tab.click("Undo")
  expect written(tab) == "sC2"
}

test "Enter on the offer's stroke puts the offer away, and leaves the hint for a second press" {
  tab = open_stall("/?order=egg&strokes=sC2")
  tab.press("h")
  tab.click(beat(1))
  tab.press("enter")
  expect offer(tab) == "" and written(tab) == "sC2"
  tab.press("enter")
  expect written(tab) == "sC2-xC" and tab.is_visible("Next order")
}

test "while the offer is open, Enter presses the button that has the focus, whatever is aimed" {
  set_time_limit(120s)
  aimed_by = each("h", "b", "mouse")
  tab = open_stall()
  for (button, game, offered) in [
    ("Take out", "xE", ""),
    (beat(1), "sC2-xE", ""),
    (beat(2), "sC2-xE", "Stroke 2: Chop column E Take out"),
    ("Undo", "sC2", ""),
    ("Start over", "", ""),
    ("Hint", "sC2-xE", ""),
    ("Menu", "sC2-xE", ""),
  ] {
    tab.visit("/?order=egg&strokes=sC2-xE")
    if aimed_by != "mouse" { tab.press(aimed_by) }
    _ = said_after_thought(tab)
    tab.click(beat(1))
    if aimed_by == "mouse" { point(tab, "B") }
    expect said(tab).contains("Chop ")
    tab.press_in(button, "enter")
    expect (button, written(tab), offer(tab)) == (button, game, offered)
  }
}

test "an Enter that's held after it has pressed a button doesn't go on to play the hint" {
  set_time_limit(120s)
  (opener, button) = each((beat(1), beat(1)), ("Menu", current_dish()))
  tab = open_stall("/?order=egg&strokes=sC2")
  tab.press("h")
  tab.click(opener)
  tab.focus(button)
  tab.key_down("enter")
  for _ in 0..3 { tab.key_repeat("enter") }
  tab.key_up("enter")
  expect written(tab) == "sC2"
  tab.press("enter")
  expect written(tab) == "sC2-xC"
}

test "a held Delete goes on taking strokes out, and each is a step for Undo" {
  set_time_limit(120s)
  tab = open_stall("/?order=special&strokes=sB1-xE-s32-xC")
  tab.focus(beat(2))
  tab.key_down("delete")
  tab.key_repeat("delete")
  tab.key_up("delete")
  expect written(tab) == "sB1-xC" and tab.name_of(css(":focus")) == "Chop column C"
  for game in ["sB1-s32-xC", "sB1-xE-s32-xC"] {
    tab.click("Undo")
    expect written(tab) == game
  }
}
