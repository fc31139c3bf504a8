import test_tabs { BrowserTab, css, wait }
import ./player {
  beat, calendar_day, chop, current_dish, dish, game_shown, is_all_in_view, notices, open_stall,
  pick, todays_dish, written,
}

with test_tabs

test "a link's notice waits to be read, and isn't given again" {
  set_time_limit(120s)
  tab = open_stall("/?order=carrot&strokes=sB1-sC2-s2")
  tab.hide()
  wait(1m)
  tab.show()
  expect notices(tab).size == 1
  tab.click("Dismiss")
  pick(tab, dish("House special"))
  tab.back()
  expect game_shown(tab) == "Carrots first B C" and notices(tab).is_empty()
  tab.reload()
  expect game_shown(tab) == "Carrots first B C" and notices(tab).is_empty()
}

// The notice is all on the screen, and over no other button and none of the griddle.
fn expect_notice_in_the_clear(tab: BrowserTab, width: Int, height: Int) {
  notice = css("#notice")
  box = tab.bounding_box(notice)
  others = tab.bounding_boxes(css("#griddle, button:not(#notice *)"))
  expect (width, height, others.count(other => other.overlaps(box))) == (width, height, 0)
  expect is_all_in_view(tab, notice, width, height) and not tab.overflows_horizontally(notice)
}

test "a damaged link's notice covers nothing, and stays until another order opens" {
  set_time_limit(120s)
  (width, height) = each((390, 664), (360, 640), (667, 375), (1280, 800))
  tab = open_stall(
    "/?order=carrot&strokes=sB1-sC2-s2",
    screen: (width, height),
    has_touch: width <= 1000,
  )
  expect_notice_in_the_clear(tab, width, height)
  tab.click("Undo")
  expect written(tab) == "sB1" and notices(tab) == ["That link was damaged. 2 strokes were kept."]
  pick(tab, dish("Plain, for two"))
  expect game_shown(tab) == "Plain, for two" and notices(tab).is_empty()
  tab.back()
  expect game_shown(tab) == "Carrots first B" and notices(tab).is_empty()
}

test "the notice that an order isn't ready goes with the order that opened in its place" {
  set_time_limit(120s)
  tab = open_stall("/?order=2027-03-09", screen: (360, 640), has_touch: true)
  expect game_shown(tab) == "Plain, for two"
  expect notices(tab) == ["That link's order isn't ready yet, so here's another."]
  chop(tab, "C")
  tab.press_in("Next order", "enter")
  expect game_shown(tab) == "Egg kottu" and notices(tab).is_empty()
  tab.visit("/?order=2027-03-09")
  expect_notice_in_the_clear(tab, 360, 640)
}

// There's one for each notice.
const bad_links = ["plain&strokes=xA-zz", "rice", "2027-03-09"]

test "each notice is in view and covers nothing, on any screen" {
  set_time_limit(120s)
  tab = open_stall(
    "/?order={bad_links[each(0..bad_links.size)]}",
    screen: (320, 280),
    has_touch: true,
  )
  for width in [320, 390, 568, 703, 704, 1055, 1056, 1920] {
    for height in [280, 375, 664, 1080] {
      tab.resize(width, height)
      expect_notice_in_the_clear(tab, width, height)
    }
  }
}

test "each notice outlasts any play on its order, and goes however another is opened" {
  set_time_limit(120s)
  link = bad_links[each(0..bad_links.size)]
  opener = each("Next order", todays_dish(), calendar_day(1), dish("House special"))
  tab = open_stall("/?order={link}")
  told = notices(tab)
  for key in ["r", "b", "enter", "z", "b", "enter", "c", "enter"] { tab.press(key) }
  tab.press_in(beat(1), "delete")
  for target in ["Menu", current_dish()] { tab.press_in(target, "enter") }
  expect written(tab) == "xC" and told.size == 1 and notices(tab) == told
  if opener != "Next order" { tab.click("Menu") }
  tab.click(opener)
  expect not tab.is_visible("Plain, for two") and notices(tab).is_empty()
  tab.back()
  expect tab.is_visible("Plain, for two") and notices(tab).is_empty()
}

test "a notice is in view even if its link's fragment names something further down" {
  set_time_limit(120s)
  tab = open_stall(
    "/?order=carrot&strokes=sB1-zz#{each("griddle", "stroke-0")}",
    screen: (390, 664),
    has_touch: true,
  )
  wait(1s)
  expect_notice_in_the_clear(tab, 390, 664)
}
