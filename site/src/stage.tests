import test_tabs { wait }
import ./player { chop, drawn_in_row, drawn_stars, open_stall }

with test_tabs

test "the plates come out under the stars that were earned, and Undo takes them away" {
  (wasted, stars) = each((0, 3), (2, 2), (3, 1))
  tab = open_stall()
  for _ in 0..wasted { chop(tab, "A") }
  chop(tab, "C")
  wait(2s)
  expect drawn_stars(tab) == stars
  tab.click("Undo")
  expect drawn_in_row(tab, 3) == "C3" and drawn_stars(tab) == 0
}
