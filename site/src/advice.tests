import ./helpers { laid, moves }

test "the advice follows the food from raw to burned" {
  start = laid("roti 2 C3, egg 2 C3, leek 2 C3")
  expect on_griddle(start, 2) == "Still raw: roti, egg and leek."
  expect on_griddle(start.after_all(moves("xA")), 2) == "Still raw: egg."
  cooked = start.after_all(moves("xA-xA"))
  expect on_griddle(cooked, 2) == "It's all cooked. Now make 2 matching heaps."
  expect on_aim(cooked, moves("xC")[0]) == "Chop column C"
  expect on_aim(cooked, moves("xA")[0]) == "Chop column A. That will burn the leek!"
  burned = cooked.after_all(moves("xA"))
  expect on_griddle(burned, 2) == "Aiyo! Burned leek can't be served. Undo, or start over."
  expect on_aim(burned, moves("xA")[0]) == "Chop column A. That will burn the egg!"
}
