// Serving, Undo, Start over, and what's saved. Taking a stroke out is in take_out.tests.
import clock { FakeClock }
import test_tabs { BrowserTab, css }
import ./daily
import ./helpers { dated }
import ./notation { write_strokes }
import ./orders { twelve }
import ./player {
  calendar_day, chop, dish, notices, open_stall, pick, play_hints, point, said, standing, sweep,
  untouched, wait_until, written,
}

with test_tabs

test "one chop serves the first order, and then the blades rest" {
  tab = open_stall()
  point(tab, "C")
  expect said(tab) == "Chop column C" and not tab.is_visible("Next order")
  chop(tab, "C")
  chop(tab, "B")
  expect said(tab) == "Served in 1 stroke, like the head cook!"
  tab.click("Next order")
  expect said(tab) == untouched and tab.is_disabled("Undo")
}

test "a burn can be undone, and so can starting over" {
  tab = open_stall()
  for _ in 0..5 { chop(tab, "A") }
  expect said(tab) == "Aiyo! Burned roti can't be served. Undo, or start over."
  tab.click("Start over")
  expect said(tab) == untouched
  tab.click("Undo")
  tab.click("Undo")
  expect said(tab) == "It's all cooked. Now make 2 matching heaps."
}

test "a daily order is hinted, undone, reloaded and replayed, and then offers the menu" {
  set_time_limit(120s)
  tab = open_stall("/?order=today")
  play_hints(tab, 2)
  tab.reload()
  tab.click("Undo")
  expect tab.count(css(".beat")) == 1
  play_hints(tab, 2)
  expect said(tab) == "Served in 3 strokes, like the head cook!"
  tab.click("Replay")
  expect tab.is_visible("Stop") and not tab.is_visible("Next order")
  tab.click("Open menu")
  expect tab.is_visible("Tonight's orders")
}

test "two tabs that cook at once both keep their scores" {
  (one, other) = (open_stall(), open_stall())
  pick(other, dish("Egg kottu"))
  sweep(other, "A3", "C3")
  chop(one, "C")
  chop(other, "C")
  expect one.texts(css(".total")) == ["★ 6"] and other.texts(css(".total")) == ["★ 6"]
}

test "scores that can't be read don't stop the game, or the next score" {
  tab = open_stall()
  tab.store(:local, "scores", "burnt")
  tab.reload()
  expect tab.is_visible("Order 1 of 12") and tab.texts(css(".total")) == ["★ 0"]
  chop(tab, "C")
  tab.reload()
  expect tab.texts(css(".total")) == ["★ 3"]
}

test "a daily order that's served over par has the same score wherever it's shown or kept" {
  set_time_limit(120s)
  tab = open_stall("/?order=2027-03-01&strokes=sC2-xC-xA")
  sweep(tab, "C2", "C3")
  expect written(tab) == "sC2-xC-xA-s31" and said(tab).starts_with("Served in 4 strokes")
  tab.click("Challenge")
  expect tab.copied()?.starts_with("Kottu for 1 March 2027: 4 strokes, par 3.") == true
  tab.click("Menu")
  expect tab.texts(css(".today small")) == ["3 plates · par 3 · best 4"]
  expect tab.texts(css(".today .stars, #day-1 .earned")) == ["★★☆", "★★☆"]
  expect tab.name_of(css(".today .stars")) == "2 stars"
  expect tab.name_of(calendar_day(1)) == "Monday 1 March 2027, 2 stars"
  expect tab.stored(:local, "scores") == `{"fewest":{"2027-03-01":4}}`
  expect tab.stored(:local, "counted-days") == `{"numbers":[20878]}`
}

test "a returning player's scores and counted days are read as they were kept" {
  set_time_limit(120s)
  tab = open_stall()
  tab.store(:local, "scores", `{"fewest":{"plain":1,"2027-02-28":8,"2027-03-01":4}}`)
  tab.store(:local, "counted-days", `{"numbers":[20877,20878]}`)
  tab.visit("/")
  expect tab.is_visible("Egg kottu") and tab.texts(css(".total")) == ["★ 3"]
  expect standing(tab) == "★★☆, 2 days, ★ 4, 3 of 36 stars"
}

// Follows a link that's one stroke short of serving a day of March, and plays that stroke.
fn serve(tab: BrowserTab, day_of_march: Int) {
  day = dated("2027-03-0{day_of_march}")
  recipe = daily.order_on(day).recipe
  tab.visit("/?order={day}&strokes={write_strokes(recipe[..recipe.size - 1])}")
  play_hints(tab, 1)
}

test "a day counts only if its order is served before it ends" {
  set_time_limit(120s)
  tab = open_stall()
  for day in 1..=3 {
    serve(tab, day)
    wait_until(tab, "2027-03-0{day + 1}T09:00:00Z")
  }

  expect standing(tab) == "☆☆☆, 3 days, ★ 9, 0 of 36 stars"
  serve(tab, 2)
  expect standing(tab) == "☆☆☆, 3 days, ★ 9, 0 of 36 stars"
  wait_until(tab, "2027-03-05T09:00:00Z")
  expect standing(tab) == "☆☆☆, 0 days, ★ 9, 0 of 36 stars"
  serve(tab, 4)
  expect standing(tab) == "☆☆☆, 0 days, ★ 12, 0 of 36 stars"
  serve(tab, 5)
  expect standing(tab) == "★★★, 1 day, ★ 15, 0 of 36 stars"
  serve(tab, 6)
  expect standing(tab) == "★★★, 1 day, ★ 18, 0 of 36 stars"
  wait_until(tab, "2027-03-06T09:00:00Z")
  expect standing(tab) == "★★★, 2 days, ★ 18, 0 of 36 stars"
}

test "a served daily game that's opened, reloaded or come back to earns nothing" {
  set_time_limit(120s)
  recipe = write_strokes(daily.order_on(dated("2027-03-01")).recipe)
  tab = open_stall("/?order=today&strokes={recipe}")
  tab.reload()
  tab.click("Start over")
  tab.click("Undo")
  pick(tab, dish("House special"))
  tab.back()
  expect tab.is_visible("Replay") and standing(tab) == "☆☆☆, 0 days, ★ 0, 0 of 36 stars"
}

test "two tabs that serve different days both keep their stars and their days" {
  set_time_limit(120s)
  (one, other) = (open_stall("/?order=2027-03-01"), open_stall("/?order=2027-03-02"))
  play_hints(other, 3)
  play_hints(one, 3)
  play_hints(other, 1)
  other.hide()
  wait_until(one, "2027-03-02T09:00:00Z")
  expect standing(one) == "★★★, 2 days, ★ 6, 0 of 36 stars"
}

// Stores their scores as the page did before there were daily orders.
fn serve_all_twelve(tab: BrowserTab) {
  pars = twelve.map(order => "\"{order.id}\":{order.par()}").join(",")
  tab.store(:local, "scores", "\{\"fewest\":\{{pars}}}")
}

test "a player who served all twelve before there were daily orders keeps them, and gets today's" {
  set_time_limit(120s)
  tab = open_stall()
  serve_all_twelve(tab)
  for (address, notice_count) in [
    ("/", 0), ("/?strokes=xC", 0), ("/?order=2027-03-03&strokes=xC", 1),
  ] {
    tab.visit(address)
    expect (tab.address(), notices(tab).size) == ("/?order=2027-03-01&strokes=", notice_count)
    expect tab.texts(css(".total")) == ["★ 36"]
  }
}

const last_day_of_2026 = 1_798_707_600_000

test "such a player gets the first order if the clock is before 2027"
    with Clock = FakeClock { ms: last_day_of_2026 } {
  tab = open_stall()
  serve_all_twelve(tab)
  tab.visit("/")
  expect tab.address() == "/?order=plain&strokes="
}
