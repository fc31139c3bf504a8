import test_tabs { css }
import ./player { chop, open_stall, sweep }

test "the ticket lists each plate's portion, and ticks off what's done" with test_tabs {
  tab = open_stall()
  chop(tab, "C")
  expect tab.texts(css(".checks .met"))
    == ["2 heaps", "Same mixture", "Nothing raw", "Nothing burned"]
  tab.click("Next order")
  expect tab.is_visible("Order 2 of 12")
  expect tab.texts(css(".portions b, .portions .time"))
    == ["4 roti", "1–4 steps", "2 egg", "2–3 steps"]
  sweep(tab, "E3", "D3")
  for _ in 0..3 { chop(tab, "1") }
  chop(tab, "3")
  expect tab.texts(css(".checks li"))
    == ["4 heaps, needs 2", "Mixtures differ", "2 pieces raw", "2 pieces burned"]
  expect tab.count(css(".checks .met")) == 0
  chop(tab, "D")
  expect tab.is_visible("2 pieces raw") and tab.is_visible("4 pieces burned")
}

test "the ticket ticks the mixture only for two or more heaps that match" with test_tabs {
  (game, line, is_ticked) = each(
    ("plain", "Nothing to compare", false),
    ("plain&strokes=xC", "Same mixture", true),
    ("plain&strokes=s12-xC-x1", "Same mixture", true),
    ("egg", "Mixtures differ", false),
    ("egg&strokes=sC2", "Nothing to compare", false),
  )

  tab = open_stall("/?order={game}")
  expect tab.texts(css(".checks li"))[1] == line
  expect tab.texts(css(".checks .met")).has(line) == is_ticked
}

expect cooking_time(:chili) == "1 step"
