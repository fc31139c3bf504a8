import clock { FakeClock }
import test_tabs { css, wait }
import ./player {
  chop, current_dish, dish, open_stall, pick, play_hints, said, standing, sweep, todays_dish,
  wait_until,
}

with test_tabs

test "the menu keeps each order's best score, and a new visit begins at the next order" {
  tab = open_stall()
  chop(tab, "C")
  tab.click("Start over")
  chop(tab, "A")
  chop(tab, "C")
  tab.click("Next order")
  sweep(tab, "A3", "C3")
  chop(tab, "A")
  chop(tab, "C")

  later = open_stall()
  expect later.is_visible("Order 3 of 12") and later.texts(css(".total")) == ["★ 5"]
  later.click("Menu")
  expect later.is_visible("5 of 36 stars")
  expect later.texts(css(".dish .stars"))[..3] == ["★★★", "★★☆", "☆☆☆"]
  expect later.texts(css(".dish small"))[1..3] == ["2 plates · par 2 · best 3", "2 plates · par 3"]
}

test "the menu lists the twelve from the easiest to the hardest" {
  tab = open_stall()
  tab.click("Menu")
  expect tab.texts(css(".dish b")) == [
    "1. Plain, for two", "2. Egg kottu", "3. Low on gas", "4. Carrots first", "5. Family table",
    "6. Three in a tuk-tuk", "7. Two small chilies", "8. After the cricket", "9. Slow and fiery",
    "10. The fifth friend", "11. The night shift", "12. House special",
  ]
}

test "choosing the open order keeps its strokes, and choosing another starts that one" {
  tab = open_stall()
  chop(tab, "A")
  pick(tab, current_dish())
  expect tab.texts(css(".tally p")) == ["1 stroke · par 1"]
  pick(tab, dish("House special"))
  expect tab.is_visible("House special") and tab.texts(css(".tally p")) == ["0 strokes · par 6"]
}

test "the menu leads with today's order, and serving it earns daily stars and begins a streak" {
  set_time_limit(120s)
  tab = open_stall()
  expect standing(tab) == "☆☆☆, 0 days, ★ 0, 0 of 36 stars"
  tab.click("Menu")
  expect tab.texts(css(".today, .dish"))[0]
    .starts_with("Today, Monday 1 March 2027 Chili kottu for the cousins 3 plates · par 3")
  tab.click(todays_dish())
  expect tab.address() == "/?order=2027-03-01&strokes="
  play_hints(tab, 3)
  for _ in 0..2 {
    expect said(tab) == "Served in 3 strokes, like the head cook!"
    expect standing(tab) == "★★★, 1 day, ★ 3, 0 of 36 stars" and tab.texts(css(".total")) == ["★ 0"]
    tab.reload()
  }
}

test "at midnight the menu moves on, the griddle is left alone, and the day no longer counts" {
  set_time_limit(120s)
  (zone, last_minute) = each(
    ("UTC", "2027-03-01T23:59:00Z"),
    ("Asia/Colombo", "2027-03-01T18:29:00Z"),
    ("America/Los_Angeles", "2027-03-02T07:59:00Z"),
  )

  tab = open_stall("/?order=today", zone: zone, frame_rate: 1)
  wait_until(tab, last_minute)
  play_hints(tab, 2)
  game = (tab.address(), tab.texts(css(".heading, .heap")))
  tab.click("Menu")
  wait(50s)
  expect tab.texts(css(".date")) == ["Today, Monday 1 March 2027"]
  wait(11s)
  expect tab.texts(css(".date")) == ["Today, Tuesday 2 March 2027"]
  tab.click("Close")
  expect (tab.address(), tab.texts(css(".heading, .heap"))) == game
  play_hints(tab, 1)
  expect standing(tab) == "☆☆☆, 0 days, ★ 3, 0 of 36 stars"
}

test "a clock that's set before 2027 leaves just the twelve" with Clock = FakeClock { ms: 0 } {
  tab = open_stall()
  tab.click("Menu")
  expect tab.is_visible("Daily orders begin on 1 January 2027.") and tab.count(css(".dish")) == 12
}
