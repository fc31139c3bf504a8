import test_tabs { BrowserTab, css, wait }
import ./player { chop, locate, open_on_screen, press_at, written }

with test_tabs

// In this window, the middle of Egg kottu is over the bottom rim's C.
fn open_menu_on_laptop() -> BrowserTab {
  tab = open_on_screen(1366, 657, "/?order=special", has_mouse: true)
  tab.click("Menu")
  tab
}

fn click_bottom_c(tab: BrowserTab) {
  (x, y) = locate(tab, "C")
  griddle = tab.bounding_box(css("#griddle"))
  press_at(tab, griddle.x + x, griddle.y + griddle.height - y, has_mouse: true)
}

test "a click that's far from the order just chosen chops at once" {
  set_time_limit(120s)
  tab = open_menu_on_laptop()
  tab.click(css(".dish:nth-child(2)"))
  chop(tab, "A")
  expect tab.address() == "/?order=egg&strokes=xA"
}

test "a click that's near the order just chosen is ignored for three quarters of a second" {
  set_time_limit(120s)
  tab = open_menu_on_laptop()
  tab.click(css(".dish:nth-child(2)"))
  wait(700ms)
  click_bottom_c(tab)
  expect written(tab) == ""
  wait(100ms)
  click_bottom_c(tab)
  expect tab.address() == "/?order=egg&strokes=xC"
}

test "choosing an order with Enter shields nothing" {
  set_time_limit(120s)
  tab = open_menu_on_laptop()
  tab.press_in(css(".dish:first-child"), "enter")
  click_bottom_c(tab)
  expect tab.address() == "/?order=plain&strokes=xC"
}
