import test_tabs { BrowserTab, css, wait }
import ./player { chop, open_stall, said, sweep }

with test_tabs

test "a reload keeps the game, and its strokes can still be undone" {
  tab = open_stall("/?order=egg")
  sweep(tab, "A3", "C3")
  chop(tab, "1")
  tab.reload()
  expect tab.is_visible("Egg kottu") and tab.texts(css(".beat")) == ["C", "1"]
  tab.click("Undo")
  expect tab.texts(css(".beat")) == ["C"]
}

test "a friend who opens a shared link can replay it, but isn't given its stars" {
  set_time_limit(120s)
  tab = open_stall()
  chop(tab, "A")
  chop(tab, "C")
  tab.click("Share")
  expect tab.copied()?.ends_with("/?order=plain&strokes=xA-xC") == true

  friend = open_stall(tab.address(), browser: "friend")
  wait(2500ms)
  expect said(friend) == "Served in 2 strokes. The head cook takes 1."
  friend.click("Replay")
  expect friend.is_visible("Stop") and friend.texts(css(".total")) == ["★ 0"]
}

test "a damaged link opens a fresh griddle" {
  tab = open_stall(each("/?order=rice&strokes=xA", "/?order=plain&strokes=xA-s"))
  expect tab.is_visible("Order 1 of 12") and tab.count(css(".beat")) == 0
}

test "a link's game ends on the stroke that serves the order" {
  set_time_limit(120s)
  tab = open_stall("/?order=plain&strokes=xC-{each("xA", "xB")}")
  expect said(tab) == "Served in 1 stroke, like the head cook!"
  expect tab.address() == "/?order=plain&strokes=xC"
}

test "Back returns to a game that was left for another order" {
  tab = open_stall("/?order=egg")
  sweep(tab, "A3", "C3")
  tab.click("Menu")
  tab.click(css(".dish:last-child"))
  tab.back()
  expect tab.is_visible("Egg kottu") and tab.texts(css(".beat")) == ["C"]
  tab.click("Undo")
  expect tab.address() == "/?order=egg&strokes=" and tab.is_disabled("Undo")
}

// The order's title, and the mark of each stroke.
fn game_shown(tab: BrowserTab) -> Text { tab.texts(css(".ticket h2, .beat")).join(" ") }

test "Back and Forward go through each game as it was left, however it was left" {
  set_time_limit(120s)
  tab = open_stall()
  chop(tab, "A")
  chop(tab, "C")
  tab.click("Next order")
  chop(tab, "1")
  for place in [5, 1] {
    tab.click("Menu")
    tab.click(css(".dish:nth-child({place})"))
  }

  chop(tab, "B")
  if each(false, true) { tab.reload() }
  games = [
    ("Plain, for two A C", "/?order=plain&strokes=xA-xC"),
    ("Egg kottu 1", "/?order=egg&strokes=x1"),
    ("Family table", "/?order=family&strokes="),
    ("Plain, for two B", "/?order=plain&strokes=xB"),
  ]

  for game in reverse games[..3] {
    tab.back()
    expect (game_shown(tab), tab.address()) == game
  }

  for game in games[1..] {
    tab.forward()
    expect (game_shown(tab), tab.address()) == game
  }
}

fn notices(tab: BrowserTab) -> List<Text> { tab.texts(css("[data-kind]")) }

test "a served link opens as it was sent, whatever was left on its end" {
  tab = open_stall("/?order=egg&strokes=sC2-xC{each(".", ").", "-zz")}")
  expect game_shown(tab) == "Egg kottu C C" and said(tab).starts_with("Served in 2 strokes")
  expect notices(tab).is_empty() and tab.stored(:local, "scores") is none
}

test "a damaged link keeps the strokes before the damage, and says how many" {
  tab = open_stall("/?order=carrot&strokes=sB1-sC2-s2")
  expect game_shown(tab) == "Carrots first B C"
  expect notices(tab) == ["That link was damaged. 2 strokes were kept."]
  expect tab.address() == "/?order=carrot&strokes=sB1-sC2"
  tab.visit("/?order=carrot&strokes=sB1-xF-s21-xC")
  expect game_shown(tab) == "Carrots first B"
  expect notices(tab) == ["That link was damaged. 1 stroke was kept."]
}

const off_the_menu = "That link's order isn't on the menu, so here's another."

test "a link to an order that isn't on the menu says so" {
  tab = open_stall("/?order=speci&strokes=xC")
  expect game_shown(tab) == "Plain, for two" and notices(tab) == [off_the_menu]
  tab.visit("/?order=egg.")
  expect game_shown(tab) == "Egg kottu" and notices(tab).is_empty()
}
