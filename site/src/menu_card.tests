import test_tabs { css }
import ./player { chop, open_stall, sweep }

with test_tabs

test "the menu keeps each order's best score, and a new visit begins at the next order" {
  tab = open_stall()
  chop(tab, "C")
  tab.click("Start over")
  chop(tab, "A")
  chop(tab, "C")
  tab.click("Next order")
  sweep(tab, "A3", "C3")
  chop(tab, "A")
  chop(tab, "C")

  later = open_stall()
  expect later.is_visible("Order 3 of 12") and later.texts(css(".total")) == ["★ 5"]
  later.click("Menu")
  expect later.is_visible("5 of 36 stars")
  expect later.texts(css(".stars"))[..3] == ["★★★", "★★☆", "☆☆☆"]
  expect later.texts(css(".dish small"))[1..3] == ["2 plates · par 2 · best 3", "2 plates · par 3"]
}

test "choosing the open order keeps its strokes, and choosing another starts that one" {
  tab = open_stall()
  chop(tab, "A")
  tab.click("Menu")
  tab.click(css(".dish.current"))
  expect tab.texts(css(".tally p")) == ["1 stroke · par 1"]
  tab.click("Menu")
  tab.click(css(".dish:last-child"))
  expect tab.is_visible("House special") and tab.texts(css(".tally p")) == ["0 strokes · par 6"]
}

test "two tabs that cook at once both keep their scores" {
  (one, other) = (open_stall(), open_stall())
  other.click("Menu")
  other.click(css(".dish:nth-child(2)"))
  sweep(other, "A3", "C3")
  chop(one, "C")
  chop(other, "C")
  expect one.texts(css(".total")) == ["★ 6"] and other.texts(css(".total")) == ["★ 6"]
}

test "scores that can't be read don't stop the game, or the next score" {
  tab = open_stall()
  tab.store(:local, "scores", "burnt")
  tab.reload()
  expect tab.is_visible("Order 1 of 12") and tab.texts(css(".total")) == ["★ 0"]
  chop(tab, "C")
  tab.reload()
  expect tab.texts(css(".total")) == ["★ 3"]
}
