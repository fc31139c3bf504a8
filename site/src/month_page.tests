import test_tabs { BrowserTab, css, wait }
import ./helpers { dated }
import ./player { chop, dish, open_stall, wait_until }

fn pressed(key: Str, from: Str) -> Text {
  day_after_key(key, dated(from), dated("2027-04-10")).map(day => "{day}") else "nothing"
}

test pressed {
  "ArrowLeft", "2027-03-01"  => "2027-02-28"
  "ArrowRight", "2027-03-31" => "2027-04-01"
  "ArrowUp", "2027-03-03"    => "2027-02-24"
  "ArrowDown", "2027-03-03"  => "2027-03-10"
  "PageUp", "2027-03-31"     => "2027-02-28"
  "PageDown", "2027-01-15"   => "2027-02-15"
  "Home", "2027-02-15"       => "2027-02-01"
  "End", "2027-02-15"        => "2027-02-28"
  "ArrowUp", "2027-01-03"    => "2027-01-01"
  "ArrowRight", "2027-04-10" => "2027-04-10"
  "End", "2027-04-02"        => "2027-04-10"
  "Enter", "2027-03-03"      => "nothing"
}

fn month_shown(tab: BrowserTab) -> (Text, Int) {
  (tab.texts(css("#month")).join(""), tab.count(css(".day")))
}

test "the calendar opens earlier days, and Back returns to the game before each" with test_tabs {
  set_time_limit(120s)
  tab = open_stall()
  var left = List<Text>()
  for (months_back, day, id, par) in [
    (1, "Wednesday 24 February", "2027-02-24", 4),
    (0, "Sunday 28 February", "2027-02-28", 6),
    (1, "Friday 1 January", "2027-01-01", 5),
  ] {
    chop(tab, "A")
    left.push(tab.address())
    tab.click("Menu")
    for _ in 0..months_back { tab.click("Previous month") }
    tab.click("{day} 2027, 0 stars")
    expect tab.address() == "/?order={id}&strokes="
    expect tab.texts(css(".heading small, .tally p")) == ["{day} 2027", "0 strokes · par {par}"]
  }

  for (address, heading) in reverse [
    (left[0], "Order 1 of 12"),
    (left[1], "Wednesday 24 February 2027"),
    (left[2], "Sunday 28 February 2027"),
  ] {
    tab.back()
    expect tab.address() == address and tab.texts(css(".heading small, .beat")) == [heading, "A"]
  }
}

test "it offers neither tomorrow nor a day of 2026, and moves on at midnight" with test_tabs {
  set_time_limit(120s)
  tab = open_stall()
  wait_until(tab, "2027-03-31T23:59:00Z")
  tab.click("Menu")
  expect month_shown(tab) == ("March 2027", 31)
  wait(61s)
  expect month_shown(tab) == ("April 2027", 1)
  tab.press_in("Next month", "enter")
  expect month_shown(tab) == ("April 2027", 1)
  tab.focus("Previous month")
  for _ in 0..5 { tab.press("enter") }
  expect month_shown(tab) == ("January 2027", 31) and tab.is_focused("Previous month")
  tab.click("Next month")
  expect month_shown(tab) == ("February 2027", 28)
}

test "each day shows its stars, under its day of the week" with test_tabs {
  tab = open_stall("/?order=2027-01-20")
  tab.store(
    :local,
    "scores",
    `{"fewest":{"2027-01-01":5,"2027-01-03":8,"2027-01-04":6,"2027-02-02":4}}`,
  )
  tab.click("Menu")
  expect tab.texts(css(".earned"))[..4] == ["★★★", "☆☆☆", "★★☆", "★☆☆"]
  columns = tab.bounding_boxes(css(".days small")).map(box => box.x)
  expect tab.bounding_box("Friday 1 January 2027, 3 stars").x == columns[4]
  expect tab.bounding_box("Monday 4 January 2027, 1 star").x == columns[0]
}

test "the keyboard reaches any day, and Tab passes the month in one step" with test_tabs {
  set_time_limit(120s)
  tab = open_stall()
  tab.press_in("Menu", "enter")
  for _ in 0..4 { tab.press("tab") }
  expect tab.is_focused("Monday 1 March 2027, 0 stars")
  for (key, day) in [
    ("right", "Monday 1 March"),
    ("left", "Sunday 28 February"),
    ("up", "Sunday 21 February"),
    ("pageup", "Thursday 21 January"),
    ("end", "Sunday 31 January"),
    ("down", "Sunday 7 February"),
  ] {
    tab.press(key)
    expect (key, tab.is_focused("{day} 2027, 0 stars")) == (key, true)
  }

  tab.press("tab")
  expect tab.is_focused(dish("Plain, for two"))
  tab.press("shift+tab")
  tab.press("enter")
  expect tab.address() == "/?order=2027-02-07&strokes="
}

test "it fits a phone, with days that a finger can hit and arrows that stay put" with test_tabs {
  set_time_limit(120s)
  tab = open_stall()
  tab.resize(each(320, 390), 844)
  tab.click("Menu")
  arrow = tab.bounding_box("Previous month")
  for _ in 0..2 {
    tab.tap("Previous month")
    expect tab.bounding_box("Previous month") == arrow
    expect not tab.overflows_horizontally(css("dialog, .day"))
    expect tab.bounding_boxes(css(".day")).all(box => box.width >= 32.0 and box.height >= 40.0)
  }
}
