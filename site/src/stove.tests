import test_tabs { BoundingBox, BrowserTab, css, wait }
import ./player { beat, is_all_in_view, open_stall, touch, written }

with test_tabs

test "two clicks on the spot where Undo is take off two strokes" {
  (width, height) = each((1280, 800), (390, 844))
  tab = open_stall("/?order=egg&strokes=sC2-xC")
  tab.resize(width, height)
  tab.hover("Undo")
  for strokes_left in [1, 0] {
    tab.pointer_down()
    tab.pointer_up()
    expect tab.count(css(".beat")) == strokes_left
  }

  // Start over would have left a step to undo.
  expect tab.is_disabled("Undo")
}

fn places(tab: BrowserTab) -> List<BoundingBox> {
  ["Undo", "Start over"].map(name => tab.bounding_box(name))
}

test "Undo and Start over stay put however an order is served or unserved, on any screen" {
  set_time_limit(120s)
  (width, height) = each((1280, 800), (1280, 600), (720, 500), (390, 844), (320, 640))
  game = each(
    "plain&strokes=xC",
    "special&strokes=sB1-s32-xC-x3-sC2-xC",
    "2027-01-04&strokes=sC1-s31-xC",
  )
  tab = open_stall("/?order={game}")
  tab.resize(width, height)
  for scroll in [0.0, 2000.0] {
    tab.scroll_by(css("#griddle"), 0.0, scroll)
    wait(250ms)
    first = places(tab)
    for (key, is_served) in [
      ("z", false), ("h", false), ("enter", true), ("r", false), ("z", true),
    ] {
      tab.press(key)
      expect (scroll, key, tab.is_visible("Share"), places(tab)) == (scroll, key, is_served, first)
    }
  }
}

// The widths are closer together than a digit is wide.
fn places_on_phones(tab: BrowserTab) -> List<List<BoundingBox>> {
  List.filled_by(20, i => {
    tab.resize(360 + 6 * i, 844)
    places(tab)
  })
}

test "they stay put when serving adds a digit to the stars in the header" {
  set_time_limit(120s)
  tab = open_stall()
  tab.store(:local, "scores", `{"fewest":{"egg":2,"low":3,"carrot":4}}`)
  expect tab.texts(css(".total")) == ["★ 9"]
  first = places_on_phones(tab)
  for key in ["c", "enter"] { tab.press(key) }
  expect tab.texts(css(".total")) == ["★ 12"] and places_on_phones(tab) == first
}

test "the offer is all on the screen and clear of the buttons, and taking it doesn't move them" {
  set_time_limit(120s)
  (width, height) = each((1280, 800), (720, 500), (360, 640), (360, 800), (320, 640))
  (game, number) = each(
    ("2027-03-01&strokes=sC2-x1-xC-s31", 2),
    ("plain&strokes=sB1-xC-xA-xE", 1),
    ("plain&strokes=sC2", 1),
    ("plain&strokes={"sC2-".repeat(199)}xA", 100),
  )

  tab = open_stall("/?order={game}", screen: (width, height), has_touch: width < 1000)
  tab.hover(beat(number))
  wait(250ms)
  first = places(tab)
  tab.click(beat(number))
  box = tab.bounding_box(css(".offer"))
  expect is_all_in_view(tab, css(".offer"), width, height)
  expect box == tab.bounding_box(css("#offer")) and not tab.overflows_horizontally(css(".offer"))
  expect places(tab) == first

  // A tally that's taller than the window leaves no room on either side.
  if tab.bounding_box(css(".tally")).height < F64(height) {
    expect not first.any(place => place.overlaps(box))
  }

  tab.click("Take out")
  wait(500ms)
  expect not tab.address().ends_with(game) and places(tab) == first
}

test "the griddle fits a small phone that's held sideways, and a narrow window" {
  set_time_limit(120s)
  (width, height) = each((667, 375), (640, 280), (568, 320), (703, 360), (844, 280), (683, 657))
  tab = open_stall("/?order=egg", screen: (width, height), has_touch: height != 657)
  griddle = tab.bounding_box(css("#griddle"))
  expect griddle.width == griddle.height and griddle.height <= F64(height)
  expect not tab.overflows_horizontally(css("html"))
}

// Swipes along the screen's left edge, from one height on the screen to another.
fn swipe_at_edge(tab: BrowserTab, from: F64, to: F64) {
  top = tab.bounding_box(css(".stall")).y
  tab.finger_down(css(".stall"), 40.0, from - top)
  tab.finger_move(css(".stall"), 40.0, to - top)
  tab.finger_up()
  wait(250ms)
}

test "a phone that's held sideways scrolls beside the griddle, and plays on it" {
  set_time_limit(120s)
  tab = open_stall("/?order=egg", screen: (667, 375), has_touch: true)
  swipe_at_edge(tab, 200.0, 60.0)
  expect is_all_in_view(tab, css("#griddle"), 667, 375)
  expect tab.bounding_box(css("#griddle")).x >= 44.0 and not is_all_in_view(tab, "Undo", 667, 375)
  swipe_at_edge(tab, 300.0, 150.0)
  expect is_all_in_view(tab, "Undo", 667, 375) and written(tab) == ""
  swipe_at_edge(tab, 150.0, 300.0)
  for (from, to) in [("A3", "C3"), ("C", "C")] {
    touch(tab, from, to)
    tab.finger_up()
  }

  tab.resize(375, 667)
  expect written(tab) == "sC2-xC" and tab.is_visible("Next order")
}

// These lie on both sides of each width at which the layout changes, and some make a square.
const widths = [320, 360, 400, 480, 568, 667, 703, 704, 844, 1055, 1056, 1920]
const heights = [280, 320, 360, 400, 480, 657, 740, 1080]

test "on any screen the whole griddle fits, and leaves a finger room to scroll" {
  set_time_limit(120s)
  width = widths[each(0..widths.size)]
  tab = open_stall("/?order=special", screen: (width, 800), has_touch: true)
  for height in heights {
    tab.resize(width, height)
    griddle = tab.bounding_box(css("#griddle"))
    expect (height, griddle.width) == (height, griddle.height)
    expect 200.0 <= griddle.height <= F64(height) and not tab.overflows_horizontally(css("html"))

    // However it's scrolled, half of the spare height is above or below the griddle.
    beside = max(griddle.x, F64(width) - griddle.x - griddle.width)
    expect max(beside, (F64(height) - griddle.height) / 2.0) >= 44.0
  }
}

test "the griddle is as wide as an upright phone, and as large as a laptop has room for" {
  set_time_limit(120s)
  tab = open_stall("/", screen: (390, 664), has_touch: true)
  for (width, height, side) in [
    (320, 454, 301), (360, 560, 341), (375, 553, 356), (390, 664, 371), (430, 932, 411),
    (1280, 800, 592), (1366, 657, 449), (1920, 1080, 832),
  ] {
    tab.resize(width, height)
    expect (width, tab.bounding_box(css("#griddle")).width.round()) == (width, F64(side))
  }
}
