import test_tabs { css }
import ./player { open_stall, written }

with test_tabs

test "each dialog has its name, and Close or Escape shuts it and gives the focus back" {
  set_time_limit(120s)
  (opener, name) = each(("How to play", "How to make kottu"), ("Menu", "Tonight's orders"))
  tab = open_stall("/?order=egg&strokes=sC2")
  tab.click(opener)
  expect tab.name_of(css("dialog")) == name and tab.texts(css("dialog h2")) == [name]
  if each(true, false) { tab.click("Close") } else { tab.press("escape") }
  expect tab.count(css("dialog")) == 0 and tab.is_focused(opener) and written(tab) == "sC2"
}
