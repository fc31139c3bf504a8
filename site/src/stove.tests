import test_tabs { BoundingBox, BrowserTab, css, open_blank_tab, wait }
import ./player { beat, open_stall }

with test_tabs

test "two clicks on the spot where Undo is take off two strokes" {
  (width, height) = each((1280, 800), (390, 844))
  tab = open_stall("/?order=egg&strokes=sC2-xC")
  tab.resize(width, height)
  tab.hover("Undo")
  for strokes_left in [1, 0] {
    tab.pointer_down()
    tab.pointer_up()
    expect tab.count(css(".beat")) == strokes_left
  }

  // Start over would have left a step to undo.
  expect tab.is_disabled("Undo")
}

fn places(tab: BrowserTab) -> List<BoundingBox> {
  ["Undo", "Start over"].map(name => tab.bounding_box(name))
}

test "Undo and Start over stay put however an order is served or unserved, on any screen" {
  set_time_limit(120s)
  (width, height) = each((1280, 800), (1280, 600), (720, 500), (390, 844), (320, 640))
  game = each(
    "plain&strokes=xC",
    "special&strokes=sB1-s32-xC-x3-sC2-xC",
    "2027-01-04&strokes=sC1-s31-xC",
  )
  tab = open_stall("/?order={game}")
  tab.resize(width, height)
  for scroll in [0.0, 2000.0] {
    tab.scroll_by(css("#griddle"), 0.0, scroll)
    wait(250ms)
    first = places(tab)
    for (key, is_served) in [
      ("z", false), ("h", false), ("enter", true), ("r", false), ("z", true),
    ] {
      tab.press(key)
      expect (scroll, key, tab.is_visible("Share"), places(tab)) == (scroll, key, is_served, first)
    }
  }
}

// The widths are closer together than a digit is wide.
fn places_on_phones(tab: BrowserTab) -> List<List<BoundingBox>> {
  List.filled_by(20, i => {
    tab.resize(360 + 6 * i, 844)
    places(tab)
  })
}

test "they stay put when serving adds a digit to the stars in the header" {
  set_time_limit(120s)
  tab = open_stall()
  tab.store(:local, "scores", `{"fewest":{"egg":2,"low":3,"carrot":4}}`)
  expect tab.texts(css(".total")) == ["★ 9"]
  first = places_on_phones(tab)
  for key in ["c", "enter"] { tab.press(key) }
  expect tab.texts(css(".total")) == ["★ 12"] and places_on_phones(tab) == first
}

test "the offer is all on the screen and clear of the buttons, and taking it doesn't move them" {
  set_time_limit(120s)
  (width, height) = each((1280, 800), (720, 500), (360, 640), (360, 800), (320, 640))
  (game, number) = each(
    ("2027-03-01&strokes=sC2-x1-xC-s31", 2),
    ("plain&strokes=sB1-xC-xA-xE", 1),
    ("plain&strokes=sC2", 1),
    ("plain&strokes={"sC2-".repeat(199)}xA", 100),
  )

  tab = open_blank_tab()
  if width < 1000 { tab.add_touch_screen() }
  tab.set_frame_rate(4)
  tab.resize(width, height)
  tab.visit("/?order={game}")
  tab.hover(beat(number))
  wait(250ms)
  first = places(tab)
  tab.click(beat(number))
  box = tab.bounding_box(css(".offer"))
  expect box.x >= 0.0 and box.x + box.width <= F64(width)
  expect box.y >= 0.0 and box.y + box.height <= F64(height)
  expect box == tab.bounding_box(css("#offer")) and not tab.overflows_horizontally(css(".offer"))
  expect places(tab) == first

  // A tally that's taller than the window leaves no room on either side.
  if tab.bounding_box(css(".tally")).height < F64(height) {
    expect not first.any(place => place.overlaps(box))
  }

  tab.click("Take out")
  wait(500ms)
  expect not tab.address().ends_with(game) and places(tab) == first
}
