import test_tabs { css }
import ./player { chop, dish, game_shown, open_stall, pick, sweep }

with test_tabs

test "a reload keeps the game, and its strokes can still be undone" {
  tab = open_stall("/?order=egg")
  sweep(tab, "A3", "C3")
  chop(tab, "1")
  tab.reload()
  expect tab.is_visible("Egg kottu") and tab.texts(css(".beat")) == ["C", "1"]
  tab.click("Undo")
  expect tab.texts(css(".beat")) == ["C"]
}

test "Back returns to a game that was left for another order" {
  tab = open_stall("/?order=egg")
  sweep(tab, "A3", "C3")
  pick(tab, dish("House special"))
  tab.back()
  expect tab.is_visible("Egg kottu") and tab.texts(css(".beat")) == ["C"]
  tab.click("Undo")
  expect tab.address() == "/?order=egg&strokes=" and tab.is_disabled("Undo")
}

test "Back and Forward go through each game as it was left, however it was left" {
  set_time_limit(120s)
  tab = open_stall()
  chop(tab, "A")
  chop(tab, "C")
  tab.click("Next order")
  chop(tab, "1")
  for title in ["Family table", "Plain, for two"] { pick(tab, dish(title)) }
  chop(tab, "B")
  if each(false, true) { tab.reload() }
  games = [
    ("Plain, for two A C", "/?order=plain&strokes=xA-xC"),
    ("Egg kottu 1", "/?order=egg&strokes=x1"),
    ("Family table", "/?order=family&strokes="),
    ("Plain, for two B", "/?order=plain&strokes=xB"),
  ]

  for game in reverse games[..3] {
    tab.back()
    expect (game_shown(tab), tab.address()) == game
  }

  for game in games[1..] {
    tab.forward()
    expect (game_shown(tab), tab.address()) == game
  }
}

test "a link that's turned away leaves no step for Back to open it by" {
  tab = open_stall("/?order=egg")
  tab.visit("/?order=2027-03-03")
  tab.back()
  expect tab.address() == "/?order=egg&strokes="
}

test "Back and Forward go between a daily game and one of the twelve" {
  tab = open_stall("/?order=2027-03-02&strokes=xA")
  pick(tab, dish("House special"))
  tab.back()
  expect tab.texts(css(".heading small, .beat")) == ["Tuesday 2 March 2027", "A"]
  tab.forward()
  expect tab.is_visible("House special")
}
