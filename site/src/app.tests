import test_tabs { css }
import ./player { chop, open_stall, said, sweep }

with test_tabs

test "the README's first order is served as it says" {
  tab = open_stall("/?order=egg")
  expect tab.is_visible("Egg kottu")
  sweep(tab, "A3", "C3")
  chop(tab, "C")
  expect said(tab) == "Served in 2 strokes, like the head cook!"
  expect tab.address() == "/?order=egg&strokes=sC2-xC"
}

test "the page fits a phone, a tablet and a small laptop" {
  set_time_limit(120s)
  tab = open_stall("/?order=special&strokes=sB1-s32-xC-x3-sC2-xC")
  for width in [320, 390, 720, 1060] {
    tab.resize(width, 800)
    expect not tab.overflows_horizontally(css("html"))
      and not tab.overflows_horizontally(css(".heaps"))
  }
}

test "random clicks never break the page" {
  set_time_limit(120s)
  open_stall("/?order=egg&strokes=sC2-xC").run_random_steps(40)
}
