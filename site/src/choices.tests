// Opens daily orders by their links.
import clock { FakeClock }
import test_tabs { BrowserTab, css, wait }
import ./player { notices, open_stall, play_hints, said, wait_until }

with test_tabs

// The ticket's title, its plates and shares, and all that's on the griddle.
fn order_shown(tab: BrowserTab) -> List<Text> { tab.texts(css(".ticket h2, .recipe, .heap")) }

test "a date opens its order up to tomorrow's, and any other date gets a notice" {
  set_time_limit(120s)
  not_ready = "That link's order isn't ready yet, so here's another."
  off_the_menu = "That link's order isn't on the menu, so here's another."
  tab = open_stall()
  for (name, opened, heading, par, notice) in [
    ("2027-03-02", "2027-03-02", "Tuesday 2 March 2027", 4, ""),
    ("2027-03-01.", "2027-03-01", "Monday 1 March 2027", 3, ""),
    ("today", "2027-03-01", "Monday 1 March 2027", 3, ""),
    ("2027-03-03&strokes=xC", "plain", "Order 1 of 12", 1, not_ready),
    ("2026-12-31", "plain", "Order 1 of 12", 1, off_the_menu),
    ("2027-02-29", "plain", "Order 1 of 12", 1, off_the_menu),
    ("2027-3-1", "plain", "Order 1 of 12", 1, off_the_menu),
  ] {
    tab.visit("/?order={name}")
    expect (name, tab.address()) == (name, "/?order={opened}&strokes=")
    expect tab.texts(css(".heading small, .tally p")) == [heading, "0 strokes · par {par}"]
    expect (name, notices(tab).join("")) == (name, notice)
  }
}

test "today is the date where the player is, and a date's order is the same everywhere" {
  set_time_limit(120s)
  wait(11h)  // Until 20:00 UTC.
  colombo = open_stall("/?order=today", browser: "Colombo", zone: "Asia/Colombo", language: "si-LK")
  los_angeles =
    open_stall("/?order=today", browser: "LA", zone: "America/Los_Angeles", language: "en-US")
  expect colombo.address() == "/?order=2027-03-02&strokes="
  expect los_angeles.address() == "/?order=2027-03-01&strokes="
  expect order_shown(los_angeles) != order_shown(colombo)
  los_angeles.visit("/?order=2027-03-02")
  expect order_shown(los_angeles) == order_shown(colombo)
}

test "a date opens the same griddle a year later" {
  set_time_limit(120s)
  tab = open_stall("/?order=2027-02-28")
  first = order_shown(tab)
  wait_until(tab, "2028-03-01T09:00:00Z")
  tab.visit("/?order=today")
  expect tab.is_visible("Wednesday 1 March 2028")
  tab.visit("/?order=2027-02-28")
  expect order_shown(tab) == first
}

test "a daily order is hinted, undone, reloaded and replayed, and then offers the menu" {
  set_time_limit(120s)
  tab = open_stall("/?order=today")
  play_hints(tab, 2)
  tab.reload()
  tab.click("Undo")
  expect tab.count(css(".beat")) == 1
  play_hints(tab, 2)
  expect said(tab) == "Served in 3 strokes, like the head cook!"
  tab.click("Replay")
  expect tab.is_visible("Stop") and not tab.is_visible("Next order")
  tab.click("Open menu")
  expect tab.is_visible("Tonight's orders")
}

test "a daily order's damaged link keeps what it can" {
  tab = open_stall("/?order=2027-02-28&strokes=xA-s31-s")
  expect tab.address() == "/?order=2027-02-28&strokes=xA-s31"
  expect notices(tab) == ["That link was damaged. 2 strokes were kept."]
}

// Stores their scores as the page did before there were daily orders.
fn serve_all_twelve(tab: BrowserTab) {
  pars = menu.map(order => "\"{order.id}\":{order.par()}").join(",")
  tab.store(:local, "scores", "\{\"fewest\":\{{pars}}}")
}

test "a player who served all twelve before there were daily orders keeps them, and gets today's" {
  set_time_limit(120s)
  tab = open_stall()
  serve_all_twelve(tab)
  for (address, notice_count) in [
    ("/", 0), ("/?strokes=xC", 0), ("/?order=2027-03-03&strokes=xC", 1),
  ] {
    tab.visit(address)
    expect (tab.address(), notices(tab).size) == ("/?order=2027-03-01&strokes=", notice_count)
    expect tab.texts(css(".total")) == ["★ 36"]
  }
}

const last_day_of_2026 = 1_798_707_600_000

test "such a player gets the first order if the clock is before 2027"
    with Clock = FakeClock { ms: last_day_of_2026 } {
  tab = open_stall()
  serve_all_twelve(tab)
  tab.visit("/")
  expect tab.address() == "/?order=plain&strokes="
}
