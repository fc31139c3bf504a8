import sim { always }
import test_tabs { BrowserTab, css, wait }
import ./player { chop, dish, hold, open_stall, pick, said, said_after_thought, thinking }

with test_tabs

test "a hint costs no stroke, and lasts until the griddle changes" {
  tab = open_stall()
  tab.click("Hint")
  expect said(tab) == "Try this: Chop column C." and tab.count(css(".beat")) == 0
  chop(tab, "A")
  expect said(tab) == "It's all cooked. Now make 2 matching heaps."
  for _ in 0..4 { chop(tab, "A") }
  tab.click("Hint")
  expect said_after_thought(tab) == "No quick finish from here. Undo 5 strokes and ask again."
}

fn shows_hint(tab: BrowserTab) -> Bool {
  said(tab).starts_with("Try this") or said(tab).starts_with("No quick finish")
}

test "a stroke is played while the head cook thinks, and then her hint never comes" {
  set_time_limit(120s)
  tab = open_stall("/?order=special&strokes=s32")
  tab.click("Hint")
  expect said(tab) == thinking
  chop(tab, "A")
  expect tab.texts(css(".beat")) == ["3", "A"] and said(tab) != thinking
  always(() => not shows_hint(tab), () => wait(6s))
  tab.click("Hint")
  expect said_after_thought(tab) == "No quick finish from here. Undo 1 stroke and ask again."
}

type Change = stroke | stroke_and_undo | undo | start_over | menu | back

test "a hint doesn't outlive its game, however that changes, and whether or not it had come" {
  set_time_limit(120s)
  change = Change.all[each(0..Change.all.size)]
  tab = open_stall()
  pick(tab, dish("Egg kottu"))
  for key in ["b", "b", "enter", "h"] { tab.press(key) }
  expect said(tab) == thinking
  if each(false, true) { expect said_after_thought(tab).starts_with("Try this") }

  match change {
    :stroke => for key in ["a", "enter"] { tab.press(key) }
    :stroke_and_undo => for key in ["a", "enter", "z"] { tab.press(key) }
    :undo => tab.click("Undo")
    :start_over => tab.click("Start over")
    :menu => pick(tab, dish("Low on gas"))
    :back => tab.back()
  }

  always(() => not shows_hint(tab) and said(tab) != thinking, () => wait(1s))
}

test "a hint that comes during a drag leaves the drag alone" {
  tab = open_stall("/?order=egg&strokes=sB1")
  tab.click("Hint")
  hold(tab, "C3", "C1")
  wait(1s)
  expect said(tab) == "Sweep rows 1–3 onto 1"
  tab.pointer_up()
  expect tab.texts(css(".beat")) == ["B", "1"]
}
