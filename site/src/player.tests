// Plays the page as a person would, with the pointer on the canvas.
import test_tabs { BrowserTab, TestColor, becomes_true, css, open_blank_tab, wait }
import time

pub const untouched = "Tap a mark on the rim to chop. Drag across the iron to sweep."
pub const thinking = "The head cook is thinking…"

// Every test opens its tab here. Tabs in the same browser share their scores.
pub fn open_stall(
  address: Str = "/",
  browser: Str = "tab",
  screen: (Int, Int)? = none,
  has_touch: Bool = false,
  zone: Str? = none,
  language: Str? = none,
  frame_rate: Int = 4,
) -> BrowserTab {
  tab = open_blank_tab(browser: browser)
  if has_touch { tab.add_touch_screen() }
  if screen is some((width, height)) { tab.resize(width, height) }
  if zone is some(name) { tab.set_time_zone(name) }
  if language is some(name) { tab.set_language(name) }
  tab.set_frame_rate(frame_rate)
  tab.visit(address)
  tab
}

// Where a place is on the canvas. A place is a square such as "C3", or a rim mark such as "C".
pub fn locate(tab: BrowserTab, place: Str) -> (F64, F64) {
  scale = tab.bounding_box(css("#griddle")).width / 728.0
  x = "ABCDE".find(place[0]).map(column => 124 + 120 * column) else 30
  y = "12345".find(place[place.size - 1]).map(row => 124 + 120 * row) else 30
  (F64(x) * scale, F64(y) * scale)
}

pub fn point(tab: BrowserTab, place: Str) {
  (x, y) = locate(tab, place)
  tab.point_at(css("#griddle"), x, y)
}

pub fn hold(tab: BrowserTab, from: Str, to: Str) {
  point(tab, from)
  tab.pointer_down()
  point(tab, to)
}

pub fn sweep(tab: BrowserTab, from: Str, to: Str) {
  hold(tab, from, to)
  tab.pointer_up()
}

pub fn chop(tab: BrowserTab, mark: Str) { sweep(tab, mark, mark) }

// Puts a finger on one place and slides it to another, without lifting it.
pub fn touch(tab: BrowserTab, from: Str, to: Str) {
  (x, y) = locate(tab, from)
  tab.finger_down(css("#griddle"), x, y)
  (to_x, to_y) = locate(tab, to)
  tab.finger_move(css("#griddle"), to_x, to_y)
}

// Clicks or taps a point of the screen, whatever is there.
pub fn press_at(tab: BrowserTab, x: F64, y: F64, has_mouse: Bool = false) {
  front = css(if tab.count(css("dialog")) > 0 { "dialog" } else { ".stall" })
  box = tab.bounding_box(front)
  if has_mouse {
    tab.point_at(front, x - box.x, y - box.y)
    tab.pointer_down()
    tab.pointer_up()
  } else {
    tab.finger_down(front, x - box.x, y - box.y)
    tab.finger_up()
  }
}

// A slow double click or tap, whose second press is a little off the first.
pub fn press_twice_at(tab: BrowserTab, x: F64, y: F64, has_mouse: Bool = false) {
  press_at(tab, x, y, has_mouse: has_mouse)
  wait(500ms)
  press_at(tab, x + 3.0, y, has_mouse: has_mouse)
}

pub fn is_all_in_view(tab: BrowserTab, target: Str, width: Int, height: Int) -> Bool {
  box = tab.bounding_box(target)
  box.x >= 0.0
    and box.x + box.width <= F64(width)
    and box.y >= 0.0
    and box.y + box.height <= F64(height)
}

pub fn said(tab: BrowserTab) -> Text { tab.texts(css(".advice")).join("") }

// The menu's button for one of the twelve.
pub fn dish(title: Str) -> Text { css(".dish", showing: title) }

pub fn current_dish() -> Text { css(".dish.current") }

pub fn todays_dish() -> Text { css(".today") }

pub fn calendar_day(day: Int) -> Text { css("#day-{day}") }

// Opens the menu, and clicks one of those.
pub fn pick(tab: BrowserTab, button: Str) {
  tab.click("Menu")
  tab.click(button)
}

// The stars of today's order, the streak, the daily total and the twelve's.
pub fn standing(tab: BrowserTab) -> Text {
  tab.click("Menu")
  shown = tab.texts(css(".today .stars, .daily dd, hgroup p")).join(", ")
  tab.click("Close")
  shown
}

// The game's strokes, as the address has them.
pub fn written(tab: BrowserTab) -> Text {
  tab.address().cut_text("&strokes=").1 else panic("the address holds no game")
}

// The order's title, and the mark of each stroke.
pub fn game_shown(tab: BrowserTab) -> Text { tab.texts(css(".ticket h2, .beat")).join(" ") }

// A stroke in the tally, counting from 1.
pub fn beat(number: Int) -> Text { css("#stroke-{number - 1}") }

// The words of the link's notice, if there is one, and then of each toast, without their buttons.
pub fn notices(tab: BrowserTab) -> List<Text> {
  tab.texts(css("#notice, .toast")).map(text => text.replace(" ×", ""))
}

// What's said once the head cook has finished thinking.
pub fn said_after_thought(tab: BrowserTab) -> Text {
  expect becomes_true(5s, () => said(tab) != thinking)
  said(tab)
}

pub fn color_of(tab: BrowserTab, place: Str) -> TestColor {
  (x, y) = locate(tab, place)
  tab.color_at(css("#griddle"), x, y)
}

// The colors at some points of the picture, which is 728 units wide and high.
pub fn colors_at(tab: BrowserTab, points: [(Int, Int)]) -> List<TestColor> {
  scale = tab.bounding_box(css("#griddle")).width / 728.0
  points.map(((x, y)) => tab.color_at(css("#griddle"), F64(x) * scale, F64(y) * scale))
}

// How many of the three stars over the plates are gold.
pub fn drawn_stars(tab: BrowserTab) -> Int {
  gold = TestColor { r: 255, g: 193, b: 69, a: 255 }
  colors_at(tab, [(292, 126), (364, 126), (436, 126)]).count(color => color == gold)
}

// The squares of a row where the canvas shows something pale, which the iron and the flame aren't.
pub fn pale_in_row(tab: BrowserTab, row: Int) -> Text {
  places = ["A", "B", "C", "D", "E"].map(column => "{column}{row}")
  places.filter(place => color_of(tab, place).g > 120).join(" ")
}

// The same, once any stroke has had time to land.
pub fn drawn_in_row(tab: BrowserTab, row: Int) -> Text {
  wait(1s)
  pale_in_row(tab, row)
}

pub fn play_hints(tab: BrowserTab, count: Int) {
  for _ in 0..count {
    tab.press("h")
    expect said_after_thought(tab).starts_with("Try this")
    tab.press("enter")
  }
}

// The tab is hidden meanwhile, since days of frames would take too long.
pub fn wait_until(tab: BrowserTab, moment: Str) {
  wanted = time.parse(moment) else panic("the test's time is misspelled")
  tab.hide()
  wait(wanted - Clock.now())
  tab.show()
}
