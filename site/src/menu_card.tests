import clock { FakeClock }
import test_tabs { BrowserTab, css, wait }
import ./helpers { dated }
import ./notation { write_strokes }
import ./player {
  chop, current_dish, dish, open_stall, pick, play_hints, said, standing, sweep, todays_dish,
  wait_until,
}

with test_tabs

test "the menu keeps each order's best score, and a new visit begins at the next order" {
  tab = open_stall()
  chop(tab, "C")
  tab.click("Start over")
  chop(tab, "A")
  chop(tab, "C")
  tab.click("Next order")
  sweep(tab, "A3", "C3")
  chop(tab, "A")
  chop(tab, "C")

  later = open_stall()
  expect later.is_visible("Order 3 of 12") and later.texts(css(".total")) == ["★ 5"]
  later.click("Menu")
  expect later.is_visible("5 of 36 stars")
  expect later.texts(css(".dish .stars"))[..3] == ["★★★", "★★☆", "☆☆☆"]
  expect later.texts(css(".dish small"))[1..3] == ["2 plates · par 2 · best 3", "2 plates · par 3"]
}

test "the menu lists the twelve from the easiest to the hardest" {
  tab = open_stall()
  tab.click("Menu")
  expect tab.texts(css(".dish b")) == [
    "1. Plain, for two", "2. Egg kottu", "3. Low on gas", "4. Carrots first", "5. Family table",
    "6. Three in a tuk-tuk", "7. Two small chilies", "8. After the cricket", "9. Slow and fiery",
    "10. The fifth friend", "11. The night shift", "12. House special",
  ]
}

test "choosing the open order keeps its strokes, and choosing another starts that one" {
  tab = open_stall()
  chop(tab, "A")
  pick(tab, current_dish())
  expect tab.texts(css(".tally p")) == ["1 stroke · par 1"]
  pick(tab, dish("House special"))
  expect tab.is_visible("House special") and tab.texts(css(".tally p")) == ["0 strokes · par 6"]
}

test "two tabs that cook at once both keep their scores" {
  (one, other) = (open_stall(), open_stall())
  pick(other, dish("Egg kottu"))
  sweep(other, "A3", "C3")
  chop(one, "C")
  chop(other, "C")
  expect one.texts(css(".total")) == ["★ 6"] and other.texts(css(".total")) == ["★ 6"]
}

test "scores that can't be read don't stop the game, or the next score" {
  tab = open_stall()
  tab.store(:local, "scores", "burnt")
  tab.reload()
  expect tab.is_visible("Order 1 of 12") and tab.texts(css(".total")) == ["★ 0"]
  chop(tab, "C")
  tab.reload()
  expect tab.texts(css(".total")) == ["★ 3"]
}

test "the menu leads with today's order, and serving it earns daily stars and begins a streak" {
  set_time_limit(120s)
  tab = open_stall()
  expect standing(tab) == "☆☆☆, 0 days, ★ 0, 0 of 36 stars"
  tab.click("Menu")
  expect tab.texts(css(".today, .dish"))[0]
    .starts_with("Today, Monday 1 March 2027 Chili kottu for the cousins 3 plates · par 3")
  tab.click(todays_dish())
  expect tab.address() == "/?order=2027-03-01&strokes="
  play_hints(tab, 3)
  for _ in 0..2 {
    expect said(tab) == "Served in 3 strokes, like the head cook!"
    expect standing(tab) == "★★★, 1 day, ★ 3, 0 of 36 stars" and tab.texts(css(".total")) == ["★ 0"]
    tab.reload()
  }
}

// Follows a link that's one stroke short of serving a day of March, and plays that stroke.
fn serve(tab: BrowserTab, day_of_march: Int) {
  order = daily.order_on(dated("2027-03-0{day_of_march}"))
  tab.visit("/?order={order.id}&strokes={write_strokes(order.recipe[..order.par() - 1])}")
  play_hints(tab, 1)
}

test "a day counts only if its order is served before it ends" {
  set_time_limit(120s)
  tab = open_stall()
  for day in 1..=3 {
    serve(tab, day)
    wait_until(tab, "2027-03-0{day + 1}T09:00:00Z")
  }

  expect standing(tab) == "☆☆☆, 3 days, ★ 9, 0 of 36 stars"
  serve(tab, 2)
  expect standing(tab) == "☆☆☆, 3 days, ★ 9, 0 of 36 stars"
  wait_until(tab, "2027-03-05T09:00:00Z")
  expect standing(tab) == "☆☆☆, 0 days, ★ 9, 0 of 36 stars"
  serve(tab, 4)
  expect standing(tab) == "☆☆☆, 0 days, ★ 12, 0 of 36 stars"
  serve(tab, 5)
  expect standing(tab) == "★★★, 1 day, ★ 15, 0 of 36 stars"
  serve(tab, 6)
  expect standing(tab) == "★★★, 1 day, ★ 18, 0 of 36 stars"
  wait_until(tab, "2027-03-06T09:00:00Z")
  expect standing(tab) == "★★★, 2 days, ★ 18, 0 of 36 stars"
}

test "at midnight the menu moves on, the griddle is left alone, and the day no longer counts" {
  set_time_limit(120s)
  (zone, last_minute) = each(
    ("UTC", "2027-03-01T23:59:00Z"),
    ("Asia/Colombo", "2027-03-01T18:29:00Z"),
    ("America/Los_Angeles", "2027-03-02T07:59:00Z"),
  )

  tab = open_stall("/?order=today", zone: zone, frame_rate: 1)
  wait_until(tab, last_minute)
  play_hints(tab, 2)
  game = (tab.address(), tab.texts(css(".heading, .heap")))
  tab.click("Menu")
  wait(50s)
  expect tab.texts(css(".date")) == ["Today, Monday 1 March 2027"]
  wait(11s)
  expect tab.texts(css(".date")) == ["Today, Tuesday 2 March 2027"]
  tab.click("Close")
  expect (tab.address(), tab.texts(css(".heading, .heap"))) == game
  play_hints(tab, 1)
  expect standing(tab) == "☆☆☆, 0 days, ★ 3, 0 of 36 stars"
}

test "a served daily game that's opened, reloaded or come back to earns nothing" {
  set_time_limit(120s)
  recipe = write_strokes(daily.order_on(dated("2027-03-01")).recipe)
  tab = open_stall("/?order=today&strokes={recipe}")
  tab.reload()
  tab.click("Start over")
  tab.click("Undo")
  pick(tab, dish("House special"))
  tab.back()
  expect tab.is_visible("Replay") and standing(tab) == "☆☆☆, 0 days, ★ 0, 0 of 36 stars"
}

test "two tabs that serve different days both keep their stars and their days" {
  set_time_limit(120s)
  (one, other) = (open_stall("/?order=2027-03-01"), open_stall("/?order=2027-03-02"))
  play_hints(other, 3)
  play_hints(one, 3)
  play_hints(other, 1)
  other.hide()
  wait_until(one, "2027-03-02T09:00:00Z")
  expect standing(one) == "★★★, 2 days, ★ 6, 0 of 36 stars"
}

test "a clock that's set before 2027 leaves just the twelve" with Clock = FakeClock { ms: 0 } {
  tab = open_stall()
  tab.click("Menu")
  expect tab.is_visible("Daily orders begin on 1 January 2027.") and tab.count(css(".dish")) == 12
}
