import test_tabs { BrowserTab, css, wait }
import ./orders { twelve }
import ./player {
  chop, hold, open_stall, play_hints, point, said, said_after_thought, thinking, untouched, written,
}

with test_tabs

test "pressing a line's key again opens the blades, until they reach the rim" {
  tab = open_stall()
  for aimed in ["Chop row 3", "Sweep rows 2–4 onto 3", "Sweep rows 1–5 onto 3", "Chop row 3"] {
    tab.press("3")
    expect said(tab) == aimed
  }
}

test "each letter aims at its column, each number at its row, and H asks for a hint" {
  tab = open_stall()
  for key in ["a", "b", "c", "d", "e"] {
    tab.press(key)
    expect said(tab) == "Chop column {key.upper_ascii()}"
  }

  for row in 1..=5 {
    tab.press("{row}")
    expect said(tab) == "Chop row {row}"
  }

  tab.press("h")
  expect said(tab) == "Try this: Chop column C." and tab.count(css(".beat")) == 0
}

test "all twelve can be cooked from the keyboard" {
  set_time_limit(240s)
  tab = open_stall()
  for index, order in twelve {
    if index > 0 { tab.press_in("Next order", "enter") }
    for stroke in order.recipe {
      for _ in 0..=stroke.reach() { tab.press(stroke.line().mark().lower_ascii()) }
      tab.press("enter")
    }
  }

  tab.click("See your stars")
  expect tab.is_visible("36 of 36 stars")
  tab.visit("/")
  expect tab.is_visible("Monday 1 March 2027")
}

test "Escape, an undo or starting over drops the drag that's under way" {
  (key, strokes_left) = each(("escape", 2), ("z", 1), ("r", 0))
  tab = open_stall()
  chop(tab, "A")
  chop(tab, "A")
  hold(tab, "C3", "C1")
  tab.press(key)
  tab.pointer_up()
  expect tab.count(css(".beat")) == strokes_left
}

test "keys don't reach the griddle through the help" {
  tab = open_stall()
  chop(tab, "A")
  tab.click("How to play")
  expect tab.is_visible("Put the blades down")
  tab.press("z")
  tab.press("escape")
  expect tab.count(css(".beat")) == 1 and not tab.is_visible("Put the blades down")
}

test "Enter plays the stroke that the keys aimed, though the mouse was nudged" {
  tab = open_stall("/?order=plain&strokes=xA-xA")
  tab.click("Undo")
  tab.press("b")
  point(tab, "D4")
  tab.press("enter")
  expect tab.texts(css(".beat")) == ["A", "B"]
}

test "a key aims a chop, though the mouse rests on that line's mark" {
  tab = open_stall()
  point(tab, "C")
  tab.press("c")
  expect said(tab) == "Chop column C"
}

// These are on the aimed line's own mark, on another mark, on the iron and off the griddle.
const resting_places: List<Text?> = ["B", "3", "D4", none]

fn rest_mouse(tab: BrowserTab, place: Text?) {
  if place is some(name) { point(tab, name) } else { tab.hover(css("h1")) }
}

test "the keys aim and play the same stroke, wherever the mouse wanders between them" {
  set_time_limit(120s)
  before = resting_places[each(0..resting_places.size)]
  tab = open_stall()
  for after in resting_places {
    rest_mouse(tab, before)
    for aimed in ["Chop column B", "Sweep columns A–C onto B"] {
      tab.press("b")
      rest_mouse(tab, after)
      expect said(tab) == aimed
    }

    tab.press("enter")
    expect tab.name_of(css(".beat")) == "Sweep columns A–C onto B"
    tab.press("z")
  }
}

test "a click plays its own stroke, and not the one that the keys had aimed" {
  tab = open_stall()
  tab.press("b")
  chop(tab, "A")
  expect tab.texts(css(".beat")) == ["A"]
}

test "H and then Enter, five times, finishes House special in par" {
  set_time_limit(120s)
  tab = open_stall("/?order=special&strokes=s32")
  play_hints(tab, 5)
  expect said(tab) == "Served in 6 strokes, like the head cook!"
}

type Poise = hint_by_key | hint_by_button | hint_then_key | hint_then_mouse | key_then_hint

// Has the blades hover over a stroke on the first order, and returns that stroke's description.
fn poise_blades(tab: BrowserTab, poise: Poise) -> Str {
  if poise == :key_then_hint { tab.press("b") }
  if poise == :hint_by_button { tab.click("Hint") } else { tab.press("h") }
  match poise {
    :hint_then_key => tab.press("b")
    :hint_then_mouse => point(tab, "B")
    else => return "Chop column C"
  }

  "Chop column B"
}

test "Enter plays the stroke that the blades hover over, and Escape leaves none to play" {
  set_time_limit(120s)
  poise = Poise.all[each(0..Poise.all.size)]
  tab = open_stall()
  hovering = poise_blades(tab, poise)
  expect said(tab).contains(hovering)
  tab.press("enter")
  expect tab.count(css(".beat")) == 1 and tab.name_of(css(".beat")) == hovering

  tab.press("z")
  _ = poise_blades(tab, poise)
  tab.press("escape")
  expect said(tab) == untouched
  tab.press("enter")
  expect tab.count(css(".beat")) == 0
}

test "Escape puts away a hint to undo, or one that's still being thought of" {
  tab = open_stall("/?order=plain&strokes=xA-xA-xA-xA-xA")
  tab.press("h")
  expect said(tab) == thinking
  if each(false, true) {
    expect said_after_thought(tab).starts_with("No quick finish")
  }

  tab.press("escape")
  wait(1s)
  expect said(tab) == "Aiyo! Burned roti can't be served. Undo, or start over."
}

test "a hint to undo leaves Enter for the button that has the focus" {
  tab = open_stall("/?order=plain&strokes=xA-xA-xA-xA-xA")
  tab.press("h")
  expect said_after_thought(tab).starts_with("No quick finish")
  tab.press_in("Undo", "enter")
  expect tab.count(css(".beat")) == 4
}

test "a drag that comes to nothing doesn't play the hinted stroke" {
  tab = open_stall()
  tab.press("h")
  hold(tab, "C3", "C3")
  tab.pointer_up()
  expect said(tab) == "Try this: Chop column C." and tab.count(css(".beat")) == 0
}

test "a key that aims or asks for a hint takes over from a drag, which then plays nothing" {
  set_time_limit(120s)
  (key, advice, game) =
    each(("b", "Chop column B", "xB"), ("h", "Try this: Sweep columns A–E onto C.", "sC2"))

  tab = open_stall("/?order=egg")
  hold(tab, "C3", "C1")
  tab.press(key)
  tab.pointer_up()
  expect written(tab) == "" and said(tab) == advice
  tab.press("enter")
  expect written(tab) == game
}
