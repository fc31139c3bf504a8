import test_tabs { becomes_true, css, wait }
import ./player { chop, color_of, drawn_in_row, drawn_stars, open_stall, pale_in_row, sweep }

with test_tabs

test "the plates come out under the stars that were earned, and Undo takes them away" {
  set_time_limit(120s)
  (wasted, stars) = each((0, 3), (2, 2), (3, 1))
  tab = open_stall()
  for _ in 0..wasted { chop(tab, "A") }
  chop(tab, "C")
  wait(2s)
  expect drawn_stars(tab) == stars
  tab.click("Undo")
  expect drawn_in_row(tab, 3) == "C3" and drawn_stars(tab) == 0
}

test "a served order is replayed once, a stroke at a time, and again when asked" {
  set_time_limit(120s)
  tab = open_stall()
  sweep(tab, "C3", "C2")
  sweep(tab, "C2", "C1")
  chop(tab, "C")
  expect tab.texts(css(".tally p, .beat")) == ["3 strokes · par 1", "2", "1", "C"]
  for mark in ["2", "1", "C"] {
    expect becomes_true(5s, () => tab.texts(css(".sounding")) == [mark])
  }

  wait(5s)
  expect tab.count(css(".sounding")) == 0 and drawn_stars(tab) == 2
  tab.click("Replay")
  wait(500ms)
  expect color_of(tab, "C3").g > 120 and drawn_stars(tab) == 0
  tab.click("Stop")
  wait(3s)
  expect tab.is_visible("Replay") and drawn_stars(tab) == 2
}

test "a replay ends when the game changes under it" {
  set_time_limit(120s)
  tab = open_stall()
  chop(tab, "C")
  tab.click("Replay")
  expect tab.is_visible("Stop")
  (button, drawn) = each(("Undo", "C3"), ("Start over", "C3"), ("Next order", "A3 E3"))
  tab.click(button)
  expect drawn_in_row(tab, 3) == drawn
  chop(tab, "1")
  expect tab.count(css(".sounding")) == 0 and not tab.is_visible("Stop")
}

test "with reduced motion, a stroke's result is drawn at once" {
  tab = open_stall()
  tab.set_reduced_motion(true)
  tab.set_frame_rate(20)
  wait(500ms)
  chop(tab, "C")
  wait(100ms)
  expect color_of(tab, "B3").g > 120 and color_of(tab, "D3").g > 120
}

test "a piece's tag changes color as it cooks and burns" {
  set_time_limit(120s)
  tab = open_stall()
  tab.resize(1600, 1100)
  scale = tab.bounding_box(css("#griddle")).width / 728.0
  blue = (207, 230, 255)
  green = (31, 122, 61)
  amber = (255, 193, 69)
  black = (0, 0, 0)
  for expected in [blue, green, green, green, amber, black] {
    wait(1s)
    tag = tab.color_at(css("#griddle"), 393.0 * scale, 395.0 * scale)
    expect (tag.r, tag.g, tag.b) == expected
    chop(tab, "A")
  }
}

test "with reduced motion, a replay counts in on the griddle that the order began with" {
  tab = open_stall("/?order=plain&strokes=xC")
  tab.set_reduced_motion(true)
  tab.click("Replay")
  wait(500ms)
  expect ["B3", "C3", "D3"].filter(place => color_of(tab, place).g > 120) == ["C3"]
}

test "each bar of a replay ends on the griddle that its stroke left, with full or reduced motion" {
  set_time_limit(120s)
  tab = open_stall("/?order=plain&strokes=sD1-sA3-xA")
  tab.set_reduced_motion(each(false, true))
  tab.set_frame_rate(10)
  wait(500ms)
  tab.click("Replay")

  // The first bar is the count-in, which has no stroke.
  for expected in ["C3", "D3", "A3", "A3 B3"] {
    wait(900ms)
    expect pale_in_row(tab, 3) == expected
  }
}
