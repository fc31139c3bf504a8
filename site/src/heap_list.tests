import test_tabs { css }
import ./player { chop, open_stall, sweep }

test "a heap adds up the pieces that have had the same heat, and keeps the others apart"
    with test_tabs {
  tab = open_stall()
  sweep(tab, "C3", "A3")
  chop(tab, "A")
  chop(tab, "B")
  expect tab.texts(css(".heap h3, .heap b, .heap small"))
    == ["A3", "4 roti", "raw", "2 roti", "cooked", "C3", "2 roti", "cooked"]
  expect tab.texts(css(".heap.hot h3")) == ["C3"]
  expect tab.count(css(".heap.hot .reached")) == 2 and tab.count(css(".heap .reached")) == 3
  chop(tab, "3")
  sweep(tab, "A5", "A1")
  expect tab.texts(css(".heap h3, .heap b")) == ["A1", "4 roti", "2 roti", "C1", "2 roti"]
}
