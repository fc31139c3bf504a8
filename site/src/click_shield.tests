import test_tabs { BoundingBox, BrowserTab, css, wait }
import ./player {
  beat, calendar_day, chop, dish, locate, open_stall, point, press_at, press_twice_at, said,
  todays_dish, untouched, written,
}

with test_tabs

// In this window, the middle of Egg kottu is over the bottom rim's C.
fn open_menu_on_laptop() -> BrowserTab {
  tab = open_stall("/?order=special", screen: (1366, 657))
  tab.click("Menu")
  tab
}

fn click_bottom_c(tab: BrowserTab) {
  (x, y) = locate(tab, "C")
  griddle = tab.bounding_box(css("#griddle"))
  press_at(tab, griddle.x + x, griddle.y + griddle.height - y, has_mouse: true)
}

test "a click that's far from the order just chosen chops at once" {
  set_time_limit(120s)
  tab = open_menu_on_laptop()
  tab.click(dish("Egg kottu"))
  chop(tab, "A")
  expect tab.address() == "/?order=egg&strokes=xA"
}

test "a click that's near the order just chosen is ignored for three quarters of a second" {
  set_time_limit(120s)
  tab = open_menu_on_laptop()
  tab.click(dish("Egg kottu"))
  wait(700ms)
  click_bottom_c(tab)
  expect written(tab) == ""
  wait(100ms)
  click_bottom_c(tab)
  expect tab.address() == "/?order=egg&strokes=xC"
}

test "choosing an order with Enter shields nothing" {
  set_time_limit(120s)
  tab = open_menu_on_laptop()
  tab.press_in(dish("Plain, for two"), "enter")
  click_bottom_c(tab)
  expect tab.address() == "/?order=plain&strokes=xC"
}

test "a double click on an order opens it untouched, and a click a second later chops" {
  set_time_limit(120s)
  tab = open_stall("/?order=special", screen: (1366, 657))
  tab.click("Menu")
  tab.double_click(dish("Egg kottu"))
  expect tab.address() == "/?order=egg&strokes="
  wait(1s)
  chop(tab, "C")
  expect tab.address() == "/?order=egg&strokes=xC"
}

test "a double click in the menu doesn't chop on the rim behind it, but one on the rim chops twice" {
  set_time_limit(120s)
  (button, y, order) =
    each((todays_dish(), 159.0, "2027-03-01"), (dish("Plain, for two"), 495.0, "plain"))
  tab = open_stall("/?order=special")
  tab.click("Menu")
  box = tab.bounding_box(button)
  tab.point_at(button, 354.0 - box.x, y - box.y)
  tab.double_click(button)
  expect tab.address() == "/?order={order}&strokes="
  point(tab, "A")
  tab.double_click(css("#griddle"))
  expect tab.address() == "/?order={order}&strokes=xA-xA"
}

// The four sides of the rim, and each button of the page.
fn behind_menu(tab: BrowserTab) -> List<BoundingBox> {
  griddle = tab.bounding_box(css("#griddle"))
  rim = griddle.width * 64.0 / 728.0
  iron = griddle.width - 2.0 * rim
  var found = tab.bounding_boxes(css(".tools > button, .controls button"))
  for edge in [0.0, rim + iron] {
    found.push(BoundingBox { x: griddle.x + rim, y: griddle.y + edge, width: iron, height: rim })
    found.push(BoundingBox { x: griddle.x + edge, y: griddle.y + rim, width: rim, height: iron })
  }

  found
}

// The middle of what two boxes share, if that's large enough to press.
fn shared_point(a: BoundingBox, b: BoundingBox) -> (F64, F64)? {
  (left, right) = (max(a.x, b.x), min(a.x + a.width, b.x + b.width))
  (top, bottom) = (max(a.y, b.y), min(a.y + a.height, b.y + b.height))
  if right - left < 12.0 or bottom - top < 12.0 { return none }
  ((left + right) / 2.0, (top + bottom) / 2.0)
}

test "a double click or tap on any kind of order in the menu only opens it, whatever is behind" {
  set_time_limit(120s)
  (width, height, has_mouse) = each((1280, 800, true), (390, 740, false), (667, 375, false))
  tab = open_stall("/?order=special", screen: (width, height), has_touch: not has_mouse)
  var tries = 0
  for (button, order) in [
    (todays_dish(), "2027-03-01"),
    (calendar_day(1), "2027-03-01"),
    (dish("Plain, for two"), "plain"),
    (dish("Low on gas"), "low"),
    (dish("House special"), "special"),
  ] {
    for behind in behind_menu(tab) {
      tab.click("Menu")
      tab.hover(button)
      (x, y) = shared_point(tab.bounding_box(button), behind) else {
        tab.press("escape")
        continue
      }

      press_twice_at(tab, x, y, has_mouse: has_mouse)
      expect tab.address() == "/?order={order}&strokes=" and tab.count(css("dialog")) == 0
      expect said(tab) == untouched and tab.is_focused("Menu")
      tries += 1
      wait(500ms)
    }
  }

  expect tries >= 3
}

test "a double click that closes the menu or the help doesn't chop on the rim beside it" {
  set_time_limit(120s)
  tab = open_stall("/?order=egg", screen: (1000, 800))
  griddle = tab.bounding_box(css("#griddle"))
  tab.click(each("Menu", "How to play"))
  press_twice_at(tab, griddle.x + 20.0, griddle.y + griddle.height / 2.0, has_mouse: true)
  expect tab.count(css("dialog")) == 0 and written(tab) == ""
}

test "a double tap on Take out doesn't chop on the rim behind it" {
  set_time_limit(120s)
  tab = open_stall("/?order=plain&strokes=xA-xE", screen: (1180, 720), has_touch: true)
  tab.tap(beat(1))
  button = tab.bounding_box("Take out")
  expect button.overlaps(tab.bounding_box(css("#griddle")))
  press_twice_at(tab, button.x + button.width / 2.0, button.y + 2.0)
  expect written(tab) == "xE"
}
