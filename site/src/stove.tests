import test_tabs { css }
import ./player { open_stall }

with test_tabs

test "two clicks on the spot where Undo is take off two strokes" {
  (width, height) = each((1280, 800), (390, 844))
  tab = open_stall("/?order=egg&strokes=sC2-xC")
  tab.resize(width, height)
  tab.hover("Undo")
  for strokes_left in [1, 0] {
    tab.pointer_down()
    tab.pointer_up()
    expect tab.count(css(".beat")) == strokes_left
  }

  // Start over would have left a step to undo.
  expect tab.is_disabled("Undo")
}
